@import "stet/look";

@palette { color: #1d6b4f; gray: warm }

/* Every screen uses the same colors: green for sales, red for demand that a sellout hid, blue for
   copies that came back, purple for bundles that are set by hand, and hatching for returns that
   haven't been collected. */
:root {
  --font-heading: "Iowan Old Style", "Palatino Linotype", Palatino, Georgia, "Liberation Serif", serif;
  --radius: 6px;
  --page: light-dark(#faf7f0, #161513);
  --rule: light-dark(#d3ccbd, #47433c);
  --sold: light-dark(#30845f, #4aa580);
  --promised: light-dark(#14432f, #b5ead3);
  --by-hand: light-dark(#7a5aa6, #b79ce0);
  --hidden: light-dark(#d8543f, #ec7a66);
  --hidden-ink: light-dark(#a82c1a, #ffab9b);
  --hidden-tint: light-dark(#fde0d6, #4b251e);
  --unsold: light-dark(#a9c4dd, #476886);
  --unsold-tint: light-dark(#dfecf7, #1f3243);
  --hatching: repeating-linear-gradient(135deg, var(--card) 0 4px, var(--accent) 4px 6px);
}

@media screen {
  body, .shell { background: var(--page) }
  .shell > header { border-bottom: 3px double var(--rule); background: var(--page) }
}

main.flow { max-width: 84rem; --gap: 1.25rem }

@media screen and (width >= 64rem) {
  .shell > header { padding-inline: max(2.5rem, (100% - 79rem) / 2) }
}

.brand { font-family: var(--font-heading); font-size: 1.35rem; font-weight: 700 }
h1 { font-size: 1.9rem }
h2 { font-family: var(--font-heading); font-size: 1.35rem; font-weight: 700 }

.card { border-color: var(--rule) }

main > .empty {
  max-width: none;
  padding-block: 4rem;
  border: 1px dashed var(--rule);
  border-radius: var(--radius);
  background: var(--card);
  font-size: 1.05rem;
}

.fields { display: grid; grid-template-columns: repeat(auto-fill, minmax(9rem, 1fr)); gap: 0.75rem 1rem; align-items: end }
.fields :is(input:not([type=checkbox]), select) { width: 100%; min-width: 0 }
.fields.pairs { grid-template-columns: 1fr 1fr; align-items: start }
.fields .tick { align-self: end; padding-bottom: 0.35rem }

/* It goes under all the fields, so that none of them moves as it's being clicked. */
.fields > .alert { grid-column: 1 / -1; order: 1 }

/* A paste can go below many promises at once. */
.toasts [data-kind=warning] > span { max-height: 30vh; overflow-y: auto }

@media print {
  .shell > header, .screen-only, .toasts { display: none }
  .shell, main.flow { display: block; min-height: 0; max-width: none; margin: 0; padding: 0 }
  main.flow > * { margin: 0; padding: 0 }
}
