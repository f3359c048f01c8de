@import "stet/look";

@palette { color: #1d6b4f; gray: warm }

/* Every screen uses the same colors: green for sales, red for demand that a sellout hid, blue for
   copies that came back, and hatching for returns that haven't been collected. */
:root {
  --font-heading: "Iowan Old Style", "Palatino Linotype", Palatino, Georgia, "Liberation Serif", serif;
  --radius: 6px;
  --page: light-dark(#faf7f0, #161513);
  --rule: light-dark(#d3ccbd, #47433c);
  --sold: light-dark(#2f7d5f, #58b890);
  --hidden: light-dark(#d8543f, #ec7a66);
  --hidden-ink: light-dark(#a82c1a, #ffab9b);
  --hidden-tint: light-dark(#fde0d6, #4b251e);
  --unsold: light-dark(#a9c4dd, #476886);
  --unsold-tint: light-dark(#dfecf7, #1f3243);
  --hatching: repeating-linear-gradient(135deg, var(--card) 0 4px, var(--accent) 4px 6px);
}

@media screen {
  body, .shell { background: var(--page) }
  .shell > header { border-bottom: 3px double var(--rule); background: var(--page) }
}

main.flow { max-width: 84rem }
.brand { font-family: var(--font-heading); font-size: 1.35rem; font-weight: 700 }
h1 { font-size: 1.9rem }
h2 { font-size: 1.3rem }
