/* Where the columns don't all fit, the reversed row starts out scrolled to the newest. */
.scroller { display: flex; flex-direction: row-reverse; overflow-x: auto }

.history { display: flex; flex: 1 0 auto; gap: 0.4rem; margin: 0; padding: 0; list-style: none }
.history li { flex: 1 0 auto; width: 2.4rem; max-width: 4.5rem; margin: 0; text-align: center }
.pile { display: flex; flex-direction: column; justify-content: end; height: 14rem; border-bottom: 1px solid var(--input) }
.pile div { display: grid; flex: none; place-content: center; container-type: size; font-size: 0.75rem; font-weight: 600 }
.pile div:first-child { border-radius: 4px 4px 0 0 }
.sold { background: var(--sold); color: light-dark(white, #04180f) }
.back { background: var(--unsold) }
.missed { border: 1px dashed var(--hidden); border-bottom: 0; background: var(--hidden-tint); color: var(--hidden-ink) }
.missed span::before { content: "+" }
.out { border: 1px solid var(--rule); background: var(--hatching); color: var(--muted-foreground) }
.month { display: block; margin-top: 0.25rem; font-size: 0.75rem; line-height: 1.2; white-space: nowrap }
.month small { display: block; color: var(--muted-foreground); font-size: 0.6875rem }

@container (height < 0.7rem) {
  .pile span { visibility: hidden }
}
