.details { display: flex; align-items: center; justify-content: space-between; gap: 0.6rem }
.party small { display: inline-block; color: var(--muted-foreground); font-size: 0.8rem }
.party button { color: var(--primary-text); font: inherit; font-weight: 600; text-decoration: underline; white-space: nowrap }
select { flex: none; width: auto }
select.is-planned { border-color: var(--cash); background-color: color-mix(in srgb, var(--cash) 12%, var(--card)) }
.sum { color: var(--tone) }

/* A finger keeps the look's larger control. */
@media (pointer: fine) {
  select { min-height: 1.9rem; height: auto; padding-block: 0; font-size: 0.8rem }
}

/* A card needs no heading over its one line of words. */
.lines :global(td::before) { display: none }
