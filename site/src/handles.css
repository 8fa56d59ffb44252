.handle { cursor: ew-resize; outline: none }
.handle-opening { cursor: ns-resize }
.handle:focus-visible { outline: 2px solid white; outline-offset: 1px }
.knob rect { fill: var(--handle) }
.handle:hover .knob rect:not(.reach) { fill: white }
.knob .reach { fill: transparent }
.knob path { fill: none; stroke: var(--night); stroke-width: 1.6; stroke-linecap: round; stroke-linejoin: round }
.knob text { fill: var(--night); font-size: 12px; font-weight: 600; text-anchor: middle }
