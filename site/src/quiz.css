section { display: grid; grid-template-columns: minmax(0, 1fr); gap: 0.9rem; max-width: 84rem; margin: 2rem auto 0; padding-top: 2.5rem; border-top: 1px solid var(--line); outline: none }
h2 { margin: 0; font-size: clamp(1.8rem, 3vw, 2.5rem); text-align: center }
.prose { max-width: 40rem; margin: 0 auto 1rem; color: #d9dae6; font: 1.1rem/1.5 var(--font-heading); text-align: center }
article { padding: clamp(0.75rem, 2vw, 1.3rem); background: var(--panel); border-radius: 12px; scroll-margin-top: 1rem }
header { display: flex; flex-wrap: wrap; align-items: center; justify-content: space-between; gap: 0.7rem 2rem }
h3 { margin: 0; font-size: clamp(1.25rem, 2.2vw, 1.65rem); font-style: italic }
.choices { display: flex; gap: 0.4rem }
.choices button { width: 5.5rem; background: none }
.choices button[aria-pressed="true"] { background: var(--handle); color: var(--night) }
.verdict { margin: 0.5rem 0 0.8rem; font: 1.12rem/1.45 var(--font-heading) }
article :global([role="tablist"]) { flex-wrap: wrap; row-gap: 0 }
article :global([role="tabpanel"]) { margin: 0; padding-top: 0.9rem }
span { display: inline-flex }
footer { display: grid; justify-items: center; gap: 0.4rem; padding-top: 1.8rem }
