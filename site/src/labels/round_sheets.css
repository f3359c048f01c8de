.rounds { display: grid; grid-template-columns: minmax(0, 1fr); gap: 1.5rem; width: min(100%, 210mm); margin-inline: auto }
article { background: white; color: black; break-inside: avoid }
header { display: flex; flex-wrap: wrap; justify-content: space-between; align-items: baseline; border-bottom: 3px double black }
header p { margin: 0; font-family: var(--font-heading); font-style: italic }
h2 { margin: 0 }
table { width: 100% }
td { vertical-align: middle }
.collect { width: 36% }
.leave { width: 24%; padding-right: 2rem; text-align: end }
td.leave { font-size: 1.15rem; font-weight: 700 }
.box { display: flex; justify-content: space-between; align-items: center; gap: 0.5rem; padding-block: 1px }
.box::after { content: ""; flex: none; width: 3rem; height: 1.6rem; border: 1px solid black }
.bill { white-space: nowrap }
.with-money .leave { width: 11%; padding-right: 1rem }
.with-money .collect { width: 31% }
.with-money th { white-space: normal }
.owed { width: 13%; text-align: end }
.received { width: 14% }
.money-box { min-width: 3.5rem; height: 1.6rem; padding-inline: 0.25rem; border: 1px solid black; line-height: 1.5rem }
.hint { margin: 0.5rem 0 0; font-size: 0.8125rem }

@media screen {
  article { padding: clamp(1rem, 4vw, 2rem); overflow-x: auto; box-shadow: 0 1px 8px rgb(0 0 0 / 0.16) }
}

@media print {
  .rounds { display: block; width: auto }
  article + article { break-before: page }
}
