.controls { display: grid; grid-template-columns: repeat(3, minmax(0, 1fr)); gap: 0.3rem 1.5rem; align-items: center }
.slider { display: grid; grid-template-columns: 1fr auto; align-items: baseline; font-size: 0.85rem; white-space: nowrap }
.slider label { color: var(--muted-foreground); font-size: inherit; font-weight: 400 }
.slider b { font-variant-numeric: tabular-nums }
.slider input { grid-column: 1 / -1; width: 100%; height: 1.5rem; min-height: 0; margin: 0 }

/* If this row is short of room its labels wrap, since a laptop's window has no height for another. */
.switches { display: flex; grid-column: 1 / -1; align-items: center; justify-content: space-between; gap: 0.7rem }
.switches label { align-items: center; font-size: 0.85rem; line-height: 1.1 }
.switches :is(input, button) { flex: none; margin-block: 0 }

@media (width < 40rem) {
  .controls { grid-template-columns: repeat(2, minmax(0, 1fr)); gap: 0.7rem 1rem }
  .slider { font-size: 0.8rem }
  .switches { flex-direction: column; align-items: start }
  .switches label { min-height: 1.5rem }
}
