.caveat.warning { color: var(--warning); font-weight: 600 }
