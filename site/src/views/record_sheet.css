.record { width: min(28rem, 100vw); max-width: 100vw }
.sheet { display: grid; gap: 1.25rem; align-content: start }
header { display: flex; align-items: start; justify-content: space-between; gap: 1rem }
h2 { font-family: var(--font-heading); font-size: 1.6rem }

h3 {
  margin-bottom: 0.4rem;
  color: var(--muted-foreground);
  font-size: 0.72rem;
  letter-spacing: 0.08em;
  text-transform: uppercase;
}

.events { display: grid; gap: 0.6rem; padding: 0; list-style: none }
.events li, dl > div { display: flex; justify-content: space-between; gap: 1rem }
.events small { display: block; color: var(--muted-foreground) }
.events span, dd { font-variant-numeric: tabular-nums; white-space: nowrap }

.brushed {
  margin-inline: -0.75rem;
  padding: 0.7rem 0.75rem;
  border: 1.5px solid var(--foreground);
  border-radius: var(--radius);
}

.brushed h3 { color: var(--foreground) }

#own-bridge { outline: none }
dl { display: grid; gap: 0.35rem }
dt { color: inherit; font: inherit }
dd { color: var(--tone); font-weight: 700 }
dl > .is-cash { padding-top: 0.35rem; border-top: 1px solid var(--input); font-weight: 600 }

.no-gap {
  margin-top: 0.75rem;
  padding: 0.5rem 0.75rem;
  border-radius: var(--radius);
  background: var(--success-soft);
  color: var(--success);
}

.widen { display: grid; gap: 0.4rem }
