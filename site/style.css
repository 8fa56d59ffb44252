@import "stet/look";

@palette { color: #f0d9a8; gray: cool }

:root {
  --font-heading: "Iowan Old Style", "Palatino Linotype", Palatino, Georgia, "Liberation Serif", serif;
  --radius: 8px;
  --night: #11121f;
  --panel: #1b1d31;
  --line: #353955;
  --sharp: #a5e8a9;
  --handle: #f0d9a8;
  --gold-line: #f0d9a866;
}

/* Each thing keeps its color in every drawing. */
.thing-flower { --thing: #ff8fc0 }
.thing-subject { --thing: #52d6de }
.thing-tree { --thing: #ffb84d }

html, body { background: var(--night) }
main { max-width: 116rem; margin: 0 auto; padding: 0 clamp(0.75rem, 2vw, 2rem) 3rem; background: none }
figure { margin: 0 }
figcaption { margin-top: 0.25rem; color: var(--muted-foreground); font-size: 0.75rem; line-height: 1.3 }
h1, h2, h3 { font-family: var(--font-heading); font-weight: 500; letter-spacing: -0.01em }

/* A button with a gold outline. */
.gold { border: 1px solid var(--gold-line); background: var(--panel); color: var(--handle) }
.gold:enabled:hover { border-color: var(--handle) }

/* The paintings can't be `display: none`, or their gradients and clips would stop working. */
.artwork { position: absolute; width: 0; height: 0 }

/* What the drawings have in common. */
.drawing { display: block; width: 100%; background: var(--panel); border-radius: var(--radius); user-select: none; touch-action: pan-y }
:where(.drawing) text { fill: #aeb2cc; font-size: 12px; text-anchor: middle }
.focus-line { stroke: var(--handle); stroke-dasharray: 4 4 }

/* Whether a saying comes true. */
.holds { color: var(--sharp) }
.fails { color: #ff9d8a }

/* A chosen tab has the theme's highlight behind it, and its mark has to follow. */
@media (forced-colors: active) {
  .holds, .fails { color: inherit }
}
