.sensor { stroke: var(--line); stroke-width: 7; stroke-linecap: round }
.cone { stroke: var(--thing); stroke-linejoin: round; mix-blend-mode: screen }
.cone polygon { fill: var(--thing); fill-opacity: 0.2 }
.cone polyline { fill: none; stroke-dasharray: 2 3 }
.middle { stroke-opacity: 0.3 }
.patch { stroke-width: 7 }
.crossing { fill: white; stroke: none }
.glass { fill: #bfe3ff33; stroke: #cfe9ff; stroke-width: 1.2 }
.stem { stroke: var(--handle) }
.blade { stroke: #8d92b5; stroke-width: 6; pointer-events: none }
.medallion { fill: #4a4068; stroke: var(--thing); stroke-width: 2.5 }
.medallion.thing-tree { fill: #d9946f }
.soft { filter: blur(1.3px) }
.sensor-name rect { fill: var(--panel) }
.tag, .sensor-name { pointer-events: none }
.tag rect { fill: #3a3d56; stroke: var(--thing) }
.tag text { fill: white; font-weight: 600 }
.tag.sharp rect { fill: var(--sharp) }
.tag.sharp text { fill: #0d2016 }
