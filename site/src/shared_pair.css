.shared { border: 1px solid var(--gold-line) }
.exits { display: flex; gap: 0.5rem; margin-left: auto }

/* Its button stays at the top, where a top row would have it. */
.refused { display: flex; align-items: start; justify-content: space-between; gap: 1rem }
.refused p { align-self: center; margin: 0; font: 1.15rem/1.45 var(--font-heading) }
