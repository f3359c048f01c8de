.subscriptions { --part: light-dark(#c9a24b, #c9a24b) }
.reserved { --part: light-dark(#8a8378, #9a9387) }
.by-hand { --part: var(--by-hand) }
.promised { --part: var(--promised) }
.shared { --part: var(--sold) }

.bar { display: flex; gap: 2px; height: 1.75rem; overflow: hidden; border-radius: var(--radius) }
.bar div { flex-basis: 0; background: var(--part); transition: flex-grow 0.25s }

dl { display: flex; flex-wrap: wrap; justify-content: space-between; gap: 0.5rem 1rem; margin: 0.75rem 0 0 }
dt { color: var(--muted-foreground); font-size: 0.8125rem }
dd { margin: 0; font-family: var(--font-heading); font-size: 1.4rem; font-weight: 700 }

dl div:not(.total) dt::before {
  content: "";
  display: inline-block;
  width: 0.6rem;
  height: 0.6rem;
  margin-right: 0.3rem;
  border-radius: 2px;
  background: var(--part);
}

dl div + div dd::before { content: "+ "; color: var(--muted-foreground); font-weight: 400 }
dl div.total dd::before { content: "= " }
