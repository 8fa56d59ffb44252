svg.drawing { background: linear-gradient(#1b1d31 20%, #372f52) }
.view { fill: #ffffff12 }
.zone { fill: var(--sharp); fill-opacity: 0.24; stroke: var(--sharp); stroke-opacity: 0.5 }
.ground { fill: #182729 }
.tick { stroke: #aeb2cc }
.photographer { fill: none; stroke-linecap: round; stroke-linejoin: round }
b { color: var(--sharp) }

@media (width < 40rem) {
  text { font-size: 20px }
  svg :global(.knob > *) { scale: 1.7 }
  figcaption { min-height: 2lh }
}
