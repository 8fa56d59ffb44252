section { max-width: 84rem; margin: 2rem auto 0; padding: clamp(0.75rem, 2vw, 1.3rem); background: var(--panel); border-radius: 12px; outline: none; scroll-margin-top: 1rem }

/* This row is as high as a shared pair's buttons, and her own are well below it. A second press
   relies on that. See `close` in shared_pair.stet. */
header { display: flex; flex-wrap: wrap-reverse; align-items: center; gap: 0.5rem; min-height: 2.75rem; margin-bottom: 1.2rem }
h2 { flex: 1 1 16rem; margin: 0; font-size: clamp(1.5rem, 2.5vw, 2rem) }
