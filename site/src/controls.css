.controls { display: grid; grid-template-columns: repeat(3, minmax(0, 1fr)); gap: 0.3rem 1.5rem; align-items: center }
.slider { display: grid; grid-template-columns: 1fr auto; align-items: baseline; font-size: 0.85rem; white-space: nowrap }
.slider label { color: var(--muted-foreground); font-size: inherit; font-weight: 400 }
.slider b { font-variant-numeric: tabular-nums }
.slider input { grid-column: 1 / -1; width: 100%; height: 1.5rem; min-height: 0; margin: 0 }
.framing { grid-column: span 2; font-size: 0.85rem }
button { justify-self: end }

@media (width < 40rem) {
  .controls { grid-template-columns: repeat(2, minmax(0, 1fr)); gap: 0.7rem 1rem }
  .slider { font-size: 0.8rem }
  button { grid-column: span 2; justify-self: start }
}
