.controls { display: grid; grid-template-columns: repeat(3, minmax(0, 1fr)); gap: 0.3rem 1.5rem; align-items: center }

/* If this row is short of room its labels wrap, since a laptop's window has no height for another. */
.switches { display: flex; grid-column: 1 / -1; align-items: center; justify-content: space-between; gap: 0.7rem }
.switches label { align-items: center; font-size: 0.85rem; line-height: 1.1 }
.switches :is(input, button) { flex: none; margin-block: 0 }

@media (width < 40rem) {
  .controls { grid-template-columns: repeat(2, minmax(0, 1fr)); gap: 0.7rem 1rem }
  .switches { flex-direction: column; align-items: start }
  .switches label { min-height: 1.5rem }
}
