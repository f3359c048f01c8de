.summary strong { color: var(--foreground) }
.summary .missed { color: var(--hidden-ink) }
