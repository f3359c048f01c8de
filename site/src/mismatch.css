.brief { display: block; color: var(--hidden-ink); font-size: 0.6875rem }
