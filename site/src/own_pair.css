.keeping { display: flex; flex-wrap: wrap; align-items: center; gap: 0.3rem 0.5rem; grid-column: 1 / -1 }
.keeping > button { border: 1px solid #f0d9a866; background: var(--panel); color: var(--handle) }
.keeping > button:hover { border-color: var(--handle) }
.keeping p { min-height: 1lh; margin: 0 0 0 0.3rem; font-size: 0.85rem }
.keeping span { color: var(--sharp); animation: arrive 0.5s }
.keeping .link { font-size: inherit }

@keyframes arrive { from { opacity: 0 } }

section { max-width: 84rem; margin: 2rem auto 0; padding: clamp(0.75rem, 2vw, 1.3rem); background: var(--panel); border-radius: 12px; outline: none; scroll-margin-top: 1rem }

/* A shared pair's buttons are always in its top row, and her own are always well below theirs. So
   when her pair takes its place, a second press can't land on one. */
header { display: flex; flex-wrap: wrap-reverse; align-items: center; gap: 0.5rem; min-height: 2.75rem; margin-bottom: 1.2rem }
.exits { display: flex; gap: 0.5rem; margin-left: auto }
.refused { display: flex; align-items: start; justify-content: space-between; gap: 1rem }
.buttons { display: flex; flex-wrap: wrap; gap: 0.5rem; margin-bottom: 0.9rem }
.buttons:not(:has(button)) { display: none }

h2 { flex: 1 1 16rem; margin: 0; font-size: clamp(1.5rem, 2.5vw, 2rem) }
.missing { margin: 0; padding: 1.5rem 1rem; border: 1px dashed var(--line); border-radius: var(--radius); color: #d9dae6; font: 1.08rem/1.45 var(--font-heading); text-align: center }
.missing b { display: block; color: var(--handle) }
.address.open { margin-bottom: 0.9rem }
.address p { margin: 0; color: var(--muted-foreground); font-size: 0.85rem }
.address textarea { width: 100%; min-height: 0; margin-top: 0.3rem; font-family: ui-monospace, monospace; word-break: break-all; resize: none }

#shared-pair { border: 1px solid #f0d9a866 }
.refused p { align-self: center; margin: 0; font: 1.15rem/1.45 var(--font-heading) }

/* The notice has a line of its own, so that nothing moves when it comes. */
@media (width < 40rem) {
  .keeping > button { flex: 1 }
  .keeping p { width: 100%; margin: 0 }
}
