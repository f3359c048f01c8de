svg { display: block; width: 100%; height: var(--strip-height, 1.5rem) }
.by-hand { fill: var(--by-hand) }
.promised { fill: var(--promised) }
.shared { fill: var(--sold) }
.withheld { fill: var(--rule) }
