.details { display: flex; align-items: center; justify-content: space-between; gap: 0.6rem }
.party small { display: inline-block; color: var(--muted-foreground); font-size: 0.8rem }
.party button { color: var(--primary-text); font: inherit; font-weight: 600; text-decoration: underline; white-space: nowrap }
select { flex: none; width: auto; min-height: 1.9rem; height: auto; padding-block: 0; font-size: 0.8rem }
select.is-planned { border-color: var(--cash); color: var(--cash); font-weight: 600 }
.sum { color: var(--tone) }

/* A card needs no heading over its one line of words. */
.lines :global(td::before) { display: none }
