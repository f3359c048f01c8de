svg { display: block; width: 100%; height: var(--strip-height, 1.5rem) }
.promised { fill: var(--promised) }
.shared { fill: var(--sold) }
.withheld { fill: var(--rule) }
