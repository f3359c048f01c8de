.bundle { font-size: 1.05rem }
.up { color: var(--primary-text); font-weight: 600 }
