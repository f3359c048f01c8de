@media screen {
  .notice { display: block; max-width: none; margin-block: -1rem 1rem; padding-block: 0.45rem }
  .notice:not(.danger) { background: var(--selected) }
}
