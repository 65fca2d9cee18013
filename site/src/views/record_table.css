section.panel > header { align-items: center; row-gap: 0.5rem }
.tally b { color: var(--foreground) }
.row-link { color: var(--primary-text); font-weight: 600; text-decoration: underline }
.effect { color: var(--tone) }
.settled { padding-top: 0.6rem; border-top: 1px solid var(--border) }
