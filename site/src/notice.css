@media screen {
  .notice { display: block; max-width: none; margin-block: 0 1rem; padding-block: 0.45rem }
  .notice:not(.danger) { background: var(--selected) }
}

@media screen and (width >= 48rem) {
  .notice { margin-top: -1rem }
}
