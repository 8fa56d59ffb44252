.slider { display: grid; grid-template-columns: 1fr auto; align-items: baseline; font-size: 0.85rem; white-space: nowrap }
.slider label { color: var(--muted-foreground); font-size: inherit; font-weight: 400 }
.slider b { font-variant-numeric: tabular-nums }
.slider input { grid-column: 1 / -1; width: 100%; height: 1.5rem; min-height: 0; margin: 0 }

@media (width < 40rem) {
  .slider { font-size: 0.8rem }
}
