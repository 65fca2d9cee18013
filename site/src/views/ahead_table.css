.party small { display: inline-block; color: var(--muted-foreground); font-size: 0.8rem }
.party button { color: var(--primary-text); font: inherit; font-weight: 600; text-decoration: underline; white-space: nowrap }
.sum { color: var(--tone) }

/* A card needs no heading over its one line of words. */
.lines :global(td::before) { display: none }
