.statements { display: grid; grid-template-columns: minmax(0, 1fr); gap: 1.5rem; width: min(100%, 210mm); margin-inline: auto }
article { background: white; color: black }
header { display: flex; flex-wrap: wrap; justify-content: space-between; align-items: baseline; border-bottom: 3px double black }
header p { margin: 0; font-family: var(--font-heading); font-style: italic }
h2, .months { margin: 0 }
h3 { margin: 1rem 0 0.25rem; font-size: 1.15rem }
table { width: 100%; margin-block: 1rem; font-variant-numeric: tabular-nums }
tr { break-inside: avoid }
td { overflow-wrap: anywhere }
.sum { text-align: end }
td.sum, .date { overflow-wrap: normal }
.forward { font-weight: 700 }
.still-out { margin: 0 }
select { max-width: 100% }

@media (width >= 40rem) {
  td.sum, .date { white-space: nowrap }
}

@media screen {
  .statements { margin-top: 1.25rem }
  article { padding: clamp(0.75rem, 3vw, 2rem); overflow-x: auto; box-shadow: 0 1px 8px rgb(0 0 0 / 0.16) }
}

@media print {
  .statements { display: block; width: auto }
  article + article { break-before: page }
}
