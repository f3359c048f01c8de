.prices { color: var(--muted-foreground); font-size: 0.8125rem }
.verdict { min-height: 2lh }
.gains { display: flex; margin-top: auto; overflow-x: auto }

.gains button {
  display: flex;
  flex: 1 0 3.4rem;
  flex-direction: column;
  align-items: stretch;
  gap: 0;
  padding: 0.5rem 0 0.35rem;
  border-radius: var(--radius);
  outline-offset: -2px;
  text-align: center;
}

.gains button:hover { background: var(--muted) }
.gains button[aria-pressed=true] { background: var(--secondary) }
.plot { position: relative; height: 5.5rem; margin-bottom: 0.4rem }
.plot::after { content: ""; position: absolute; inset: var(--line) 0 auto; border-top: 1px solid var(--input) }

.column {
  position: absolute;
  inset: auto 22% calc(100% - var(--line));
  border-radius: 3px 3px 0 0;
  background: var(--sold);
}

.loss .column { inset: var(--line) 22% auto; border-radius: 0 0 3px 3px; background: var(--unsold) }
.best .column { background: var(--promised) }
.copies { font-weight: 600 }
.gain { color: var(--muted-foreground); font-size: 0.75rem }
.best .copies, .best .gain { color: var(--primary-text) }
