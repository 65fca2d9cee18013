.overview { display: grid; grid-template-columns: minmax(0, 1fr); gap: 0.8rem; container-type: inline-size }
.warning-ahead span { display: block }
.warning-ahead b { color: var(--tone); white-space: nowrap }

.balances { display: grid; grid-template-columns: repeat(2, minmax(0, 1fr)); gap: 0.5rem 1rem }
dt { color: var(--muted-foreground); font-size: 0.8rem; font-weight: 400 }
dd { color: var(--tone); font-size: 1.05rem; font-weight: 700; font-variant-numeric: tabular-nums }

.controls {
  display: flex;
  flex-wrap: wrap;
  align-items: center;
  gap: 0.6rem 1.4rem;
  padding-top: 0.7rem;
  border-top: 1px solid var(--border);
}

.controls .hint { flex-basis: 100% }
label { display: flex; align-items: center; gap: 0.6rem; margin: 0; font-weight: 400; cursor: pointer }

@container (width >= 28rem) {
  .balances { grid-template-columns: repeat(4, minmax(0, 1fr)) }
}

/* The overview stays in sight while the list beside it is worked through. */
@media (width >= 70rem) {
  section.panel { grid-template-columns: minmax(0, 1fr) minmax(0, 1.25fr); column-gap: 2.5rem }
  section.panel > header { grid-column: 1 / -1 }
  .overview { position: sticky; top: 1rem; align-self: start }
}
