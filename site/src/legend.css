ul { display: flex; flex-wrap: wrap; gap: 0.25rem 1rem; margin: 0; padding: 0; list-style: none }
li { display: flex; align-items: center; gap: 0.35rem; margin: 0; color: var(--muted-foreground); font-size: 0.8125rem }
span { flex: none; width: 0.85rem; height: 0.85rem; border: 1px solid var(--rule); border-radius: 3px }
