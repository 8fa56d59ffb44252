article { counter-reset: part; padding-bottom: 1rem }
section { display: grid; gap: 0.75rem; margin: 1.4rem 0 3rem; padding-top: 1.2rem; border-top: 1px solid var(--line) }
h2 { margin: 0; font-size: 1.45rem }
h2::before { counter-increment: part; content: counter(part); margin-right: 0.6rem; color: var(--handle) }
p { margin: 0; color: #d9dae6; font: 1.06rem/1.5 var(--font-heading) }
.judgment { min-height: 2lh; color: var(--sharp); font: 0.85rem/1.4 var(--font-sans) }
p small { display: block; color: var(--muted-foreground); font: 0.8rem/1.4 var(--font-sans) }
dfn { color: white; font-weight: 600 }
.tries { display: flex; gap: 0.4rem }
button { display: grid; flex: 1; gap: 0; height: auto; padding: 0.4rem 0.5rem; line-height: 1.25 }
button:hover { background: #282a44 }
button small { color: var(--muted-foreground); font-size: 0.75rem; font-weight: 400 }
dl { display: block; margin: 0; font-size: 0.9rem }
dl div { display: flex; justify-content: space-between; padding: 0.3rem 0; border-bottom: 1px dotted var(--line) }
dd { margin: 0; font-weight: 600; font-variant-numeric: tabular-nums }

@media (width >= 62rem) {
  article { padding-bottom: 18vh }
}
