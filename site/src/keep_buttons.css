.keeping { display: flex; flex-wrap: wrap; align-items: center; gap: 0.3rem 0.5rem; grid-column: 1 / -1 }
.keeping p { min-height: 1lh; margin: 0 0 0 0.3rem; font-size: 0.85rem }
.keeping span { color: var(--sharp); animation: arrive 0.5s }
.keeping .link { font-size: inherit }

@keyframes arrive { from { opacity: 0 } }

/* The notice has a line of its own, so that nothing moves when it comes. */
@media (width < 40rem) {
  .keeping > button { flex: 1 }
  .keeping p { width: 100%; margin: 0 }
}
