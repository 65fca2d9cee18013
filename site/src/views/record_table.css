section.panel > header { align-items: center; row-gap: 0.5rem }
.tally b { color: var(--foreground) }
.effect { color: var(--tone) }
.settled { padding-top: 0.6rem; border-top: 1px solid var(--border) }
