.pair { display: grid; grid-template-columns: repeat(2, minmax(0, 1fr)); align-items: start; gap: 0.9rem 0.7rem }
figure { position: relative }
.letter { position: absolute; top: 0.4rem; left: 0.4rem; width: 1.6rem; border-radius: 50%; background: #11121fcc; font-size: 0.85rem; font-weight: 700; line-height: 1.6rem; text-align: center }
p { margin: 0 }
figcaption { font-size: 0.8rem; line-height: 1.5 }
.measured { display: flex; flex-wrap: wrap; align-items: baseline; gap: 0 0.6rem; color: var(--foreground); font-size: 0.9rem }
.measured b { font-size: 1.35rem }
figcaption button { font-size: inherit }
.outcome { display: grid; grid-column: 1 / 3; justify-items: start; gap: 0.7rem }
.lesson { font: 1.08rem/1.45 var(--font-heading) }
.ledger, .figures { grid-column: 1 / 3; font-size: 0.85rem }
:is(.ledger, .figures) :global(:is(td, th)) { height: auto; background: var(--night); padding: 0.35rem 0.5rem; font-size: 0.85rem }
.phrase, .figures :global(td:first-child) { white-space: normal }
.figures :global(:is(td, th):last-child) { text-align: end }
.more { color: var(--handle); font-weight: 600 }
.no-changes { padding: 0.6rem 0.8rem; background: var(--night); border-radius: var(--radius); font: 1.08rem/1.45 var(--font-heading) }
h4 { margin: 0.9rem 0 0.4rem; color: var(--muted-foreground); font: 500 0.85rem var(--font-sans) }
.constants { display: flex; flex-wrap: wrap; gap: 0.3rem; margin: 0; padding: 0; list-style: none }
.constants li { margin: 0; padding: 0.1rem 0.55rem; border: 1px solid var(--line); border-radius: 1rem; color: var(--muted-foreground); font-size: 0.78rem }
.constants .promised { order: -1; border-color: var(--handle); color: var(--handle); font-weight: 600 }

@media (width >= 62rem) {
  .pair { grid-template: auto 1fr / repeat(2, minmax(0, 1fr)) 23rem }
  .ledger { grid-area: 1 / 3 / span 2; padding-left: 0.6rem }
}

@media (width < 40rem) {
  figure { grid-column: 1 / 3 }
  :is(.ledger, .figures) :global(:is(td, th):not(:first-child)) { padding-left: 0 }

  /* Four columns won't fit, so each figure's name goes above its other three. */
  .figures :global(tr) { display: grid; grid-template-columns: 1fr 1fr 1.35fr }
  .figures :global(:is(td, th):first-child) { grid-column: 1 / -1; padding: 0.35rem 0.5rem 0; border: 0; color: var(--muted-foreground) }
}
