.bundle { font-size: 1.05rem }
.up { color: var(--primary-text); font-weight: 600 }
.by-hand { background: var(--by-hand); color: var(--card) }

/* They stay in sight from any row, above a phone's menu, and move none of the rows. */
.problems { position: sticky; bottom: 4.5rem; z-index: 2; max-width: 28rem; --gap: 0.25rem }
.problems:not(:has(p)) { display: none }
