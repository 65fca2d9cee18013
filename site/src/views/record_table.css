section.panel > header { align-items: center; row-gap: 0.5rem }
.tally b { color: var(--foreground) }
.row-link { color: var(--primary-text); font-weight: 600; text-decoration: underline; white-space: nowrap }
.units { white-space: nowrap }
.effect { color: var(--tone) }
.settled { padding-top: 0.6rem; border-top: 1px solid var(--border) }

/* Between the cards and the full table, the words wrap and the columns close up, so Effect fits. */
@media (48rem < width < 66rem) {
  section.panel :global(:is(td, td button)) { font-size: 0.875rem }
  section.panel :global(:is(td.words, td.wrap)) { min-width: 0; white-space: normal; line-height: 1.3 }
  section.panel :global(:is(th, td):not(:first-child)) { padding-inline-start: 0 }
}
