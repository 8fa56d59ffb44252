.photo { display: block; width: 100%; background: #383258; border-radius: var(--radius); isolation: isolate }
.lights { mix-blend-mode: screen }
.crop { fill: none; stroke: white; stroke-width: 2.5 }
