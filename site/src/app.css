/* On a narrow screen everything is in one column, and the picture stays at the top. */
.spread { display: grid; grid-template-columns: minmax(0, 44rem); justify-content: center; gap: 0.8rem }
.workbench { display: contents }

/* This sentence can grow by a line or two in the middle of a drag, and nothing below should move. */
.picture { container-type: inline-size }
.picture figcaption { min-height: 2lh }

@container (width < 24rem) {
  .picture figcaption { min-height: 3lh }
}

/* This fills even a tall window, so the page never has to scroll back when a shared pair closes.
   A second press relies on that. See `close` in shared_pair.stet. */
.rest { min-height: 100vh }

header { padding-top: 1.8rem }
header p { margin: 0; font: italic 1.15rem/1.45 var(--font-heading); color: var(--handle) }
footer { max-width: 36rem; margin: 3rem auto 0; color: var(--muted-foreground); font-size: 0.8rem; text-align: center }
h1 { margin: 0 0 1rem; font-size: clamp(2.4rem, 4vw, 3.3rem); line-height: 1 }

@media (width < 62rem) {
  .spread { --picture-width: max(48vh, 18rem) }
  .picture { grid-row: 2; z-index: 1; padding: 0.3rem max(0px, 50% - var(--picture-width) / 2); background: var(--night) }
}

@media (width < 62rem) and (height >= 35rem) {
  .picture { position: sticky; top: 0 }

  /* Whatever gets the focus is scrolled clear of the picture, with room for its caption and a label. */
  .spread :global(:is(button, input, [role="slider"])) { scroll-margin-top: calc(var(--picture-width) * 2 / 3 + 6rem) }
}

/* On a wide one the essay scrolls past the workbench, which is sized to fit the window's height. */
@media (width >= 62rem) {
  .spread {
    grid-template-columns: minmax(18rem, 26rem) min(70%, max(38rem, (100vh - 20.5rem) * 1.75));
    gap: 0 2.2rem;
  }

  .workbench {
    position: sticky;
    top: 0;
    display: grid;
    grid-area: 1 / 2 / span 2;
    grid-template-columns: repeat(2, minmax(0, 1fr));
    align-self: start;
    gap: 0.45rem 0.6rem;
    max-height: 100vh;
    padding: 0.6rem 0.25rem 0.3rem;
    overflow-y: auto;
  }

  .workbench > :global(:nth-child(n + 3)) { grid-column: 1 / -1 }
}
