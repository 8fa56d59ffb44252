.readouts { container-type: inline-size; display: grid; grid-template-columns: repeat(3, minmax(0, 1fr)); gap: 0.6rem; margin: 0; padding: 0; list-style: none }
.readout { display: flex; align-items: center; gap: 0.6rem; margin: 0; padding: 0.35rem 0.6rem; background: var(--panel); border-radius: var(--radius) }
svg { flex: none; width: 3rem }
.disc { fill: var(--thing); fill-opacity: 0.7 }
.ring { fill: none; stroke: white; stroke-width: 1.5; stroke-dasharray: 3 2 }
p { margin: 0; line-height: 1.35 }
b { color: var(--thing) }
small { display: block; color: var(--muted-foreground); font-size: 0.78rem; font-variant-numeric: tabular-nums }
small span { white-space: nowrap }
.label { padding: 0.05rem 0.45rem; border-radius: 1rem; background: #ffffff1c; font-size: 0.78rem; font-weight: 600 }
.label.sharp { background: var(--sharp); color: #0d2016 }

/* Lines that wrapped only for long numbers would move the sliders while they're being dragged. */
@container (width < 51rem) {
  small span { display: block }
  svg { width: 2.2rem }
  p { font-size: 0.85rem }
}

@media (width < 40rem) {
  .readout { flex-direction: column; gap: 0.1rem; padding: 0.5rem 0.3rem; text-align: center }
  b { display: block }
}

/* The panel behind a gauge is then the theme's color. */
@media (forced-colors: active) {
  .ring { stroke: CanvasText; stroke-width: 2.5 }
}
