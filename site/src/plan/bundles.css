.bundle { font-size: 1.05rem }
.up { color: var(--primary-text); font-weight: 600 }
.by-hand { background: var(--by-hand); color: var(--card) }

/* They stay in sight from any row, and move none of them. */
.problems { position: sticky; bottom: 1rem; z-index: 2 }
.problems:not(:has(p)) { display: none }
