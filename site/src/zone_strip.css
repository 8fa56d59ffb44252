.strip { display: block; width: 100%; margin-top: 0.4rem }
.track { stroke: var(--line) }
circle { fill: var(--thing) }
.band { fill: var(--sharp); fill-opacity: 0.45 }
.focus { stroke: var(--handle); stroke-width: 0.8 }
.camera { fill: var(--handle) }

@media (forced-colors: active) {
  .track, .focus { stroke: CanvasText }
  .camera { fill: CanvasText }
}
