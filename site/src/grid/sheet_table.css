.sheet {
  width: fit-content;
  max-width: 100%;
  max-height: max(24rem, 100dvh - 8rem);
  overflow: auto;
  scroll-padding: 5rem 0 5.5rem var(--shop-width);
  border: 1px solid var(--rule);
  border-radius: var(--radius);
  background: var(--card);
  --shop-width: 14.5rem;
}

.sheet:has(:global(.mismatch)) { scroll-padding-top: 6rem }

table {
  width: 100%;
  margin: 0;
  border-collapse: separate;
  border-spacing: 0;
  outline: none;
  font-size: 0.8125rem;
  font-variant-numeric: tabular-nums;
  user-select: none;

  /* A press focuses the table. Without this, that would scroll the page under the pointer. */
  scroll-margin: 100vh;
}

th, td {
  min-width: 2.5rem;
  height: 1.875rem;
  padding: 0 0.3rem;
  border: 0;
  border-bottom: 1px solid var(--border);
  background: var(--card);
  text-align: center;
  vertical-align: middle;
  white-space: nowrap;
}

thead, tfoot { position: sticky; z-index: 3 }
thead { top: 0 }
tfoot { bottom: 0; font-weight: 600 }
thead th, tfoot th, tfoot td { background: var(--muted); color: var(--foreground) }
thead tr + tr th { height: 1.4rem; color: var(--muted-foreground); font-size: 0.6875rem }
thead tr + tr th, thead .shop { border-bottom-color: var(--rule) }
tfoot th, tfoot td { height: 1.5rem }
tfoot tr:first-child > * { border-top: 1px solid var(--rule) }

.shop {
  position: sticky;
  left: 0;
  z-index: 2;
  min-width: var(--shop-width);
  max-width: var(--shop-width);
  padding-inline: 0.75rem;
  overflow: hidden;
  text-align: start;
  text-overflow: ellipsis;
}

.shop a { color: inherit; text-decoration: none }
.shop a:hover { text-decoration: underline }
.shop small { display: inline; color: var(--muted-foreground); font-size: inherit; font-weight: 400 }
.issue, .left { border-left: 1px solid var(--rule) }
.issue { height: 2.75rem; padding-top: 0.4rem; border-bottom: 0; font-weight: 600; vertical-align: top }

.issue button { display: inline; width: auto; font: inherit }
.issue button:hover { text-decoration: underline }

.issue small {
  display: block;
  max-width: 4.75rem;
  margin-inline: auto;
  overflow: hidden;
  font-size: 0.6875rem;
  text-overflow: ellipsis;
}

.issue small :global(svg) { width: 0.7rem; height: 0.7rem; margin-right: 0.15rem; vertical-align: -0.08rem }
.special { color: var(--primary-text) }
.summer { color: var(--warning) }

.none { height: 4rem; color: var(--muted-foreground) }
tbody td { cursor: cell }
tbody .back { font-weight: 600 }
sup { margin-left: 0.1rem; color: var(--hidden-ink); font-size: 0.6875rem; line-height: 0 }
td[data-outcome=sold_out] { background: var(--hidden-tint) }
td[data-outcome=many_back] { background: var(--unsold-tint) }
td[data-outcome=uncollected] { background: var(--hatching); color: var(--muted-foreground) }

table:focus-within td[aria-selected=true] { box-shadow: inset 0 0 0 2rem color-mix(in srgb, var(--ring) 14%, transparent) }
table:focus-within td.current { box-shadow: inset 0 0 0 2px var(--ring) }

td.current:not(.shop) { position: relative }

td :global(input) {
  position: absolute;
  inset: 0;
  width: 100%;
  min-width: 0;
  height: 100%;
  min-height: 0;
  padding: 0;
  border-radius: 0;
  background: var(--card);
  text-align: center;
}

/* It floats, so that a refusal is seen wherever the page has been scrolled to. */
.news {
  position: fixed;
  inset: auto 1rem 1rem;
  z-index: 10;
  width: fit-content;
  margin: 0 auto;
  padding: 0.6rem 1rem;
  border-radius: var(--radius);
  background: var(--foreground);
  color: var(--background);
  pointer-events: none;
}

.news:empty { padding: 0 }
.sheet:not(:focus-within, :has(input)) + .news { opacity: 0 }

@media (width < 40rem) {
  .sheet { --shop-width: 8.5rem }
  .news { inset: 4rem 1rem auto }
  th, td { height: 2.5rem }
  .shop small { display: block; line-height: 1.1 }
}

@media print {
  .sheet { max-height: none }
}
