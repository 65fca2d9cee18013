section.panel { --row-height: 1.45rem; gap: 0.5rem 2.5rem }

.summary { display: grid; grid-column: 1 / -1; gap: 0.2rem }
.summary > .hint { min-height: 2lh; margin-bottom: 0.2rem; line-height: 1.35 }
h2, h3 { display: flex; align-items: baseline; justify-content: space-between; gap: 1rem }
h2 b { color: var(--tone) }

.filters {
  display: flex;
  flex-wrap: wrap;
  align-items: center;
  gap: 0.3rem 0.4rem;
  min-height: 1.5rem;
}

.filters .hint { font-style: italic }

.chip {
  gap: 0.25rem;
  height: 1.5rem;
  min-height: 0;
  padding: 0 0.4rem 0 0.6rem;
  border: 0;
  border-radius: 1rem;
  background: var(--foreground);
  color: var(--card);
  font-size: 0.75rem;
}

/* Each chart keeps its room when it's short or empty, so that rows don't move from under a click. */
.chart {
  display: flex;
  flex-direction: column;
  min-width: 0;
  min-height: calc(6 * var(--row-height) + 1.75rem);
}

h3 {
  flex: none;
  height: 1.55rem;
  margin-bottom: 0.2rem;
  border-bottom: 1px solid var(--border);
  font-family: inherit;
  font-size: 0.82rem;
  font-weight: 700;
  line-height: 1.5rem;
}

.nothing {
  display: grid;
  flex: 1;
  place-items: center;
  border-radius: var(--radius);
  background: var(--muted);
  color: var(--muted-foreground);
  font-size: 0.8rem;
}

.part, .more, .remainder {
  display: grid;
  grid-template-columns: 8.6rem minmax(0, 1fr) 5.6rem;
  align-items: center;
  gap: 0.4rem;
  width: calc(100% + 0.8rem);
  height: var(--row-height);
  min-height: 0;
  margin-inline: -0.4rem;
  padding: 0 0.4rem;
  border-radius: 4px;
  font-size: 0.8rem;
  text-align: start;
}

.part:hover, .more:hover { background: var(--muted) }

.part[aria-pressed="true"] {
  background: color-mix(in srgb, var(--fill) 13%, var(--card));
  font-weight: 600;
}

.is-passed-over .bar { opacity: 0.35 }
.more, .remainder { color: var(--muted-foreground) }
.remainder > :first-child { font-style: italic }
.more > :first-child { display: flex; align-items: center; gap: 0.2rem }

.name { overflow: hidden; text-overflow: ellipsis; white-space: nowrap }
.amount { grid-column: 3; font-variant-numeric: tabular-nums; text-align: end; white-space: nowrap }
.plot { position: relative; align-self: stretch }

.plot::before {
  content: "";
  position: absolute;
  inset: 0 auto 0 var(--zero);
  border-left: 1px solid var(--input);
  transition: left var(--glide);
}

.bar {
  position: absolute;
  inset-block: 22%;
  min-width: 1.5px;
  border-radius: 2px;
  background: var(--fill);
  transition: all var(--glide);
}

@media (pointer: coarse) {
  section.panel { --row-height: 2rem }
}

@media (width < 46rem) {
  .chart { min-height: 4.5rem }
}

@media (46rem <= width < 70rem) {
  section.panel { grid-template-columns: repeat(2, minmax(0, 1fr)) }
  #by-record { grid-column: 1 / -1 }
}

/* The look's border would move the bars, and it leaves a pressed button's colors to us. */
@media (forced-colors: active) {
  .part, .more { border: 0 }

  .part[aria-pressed="true"] {
    --input: CanvasText;
    background: Canvas;
    box-shadow: inset 0 0 0 2px Highlight;
    color: CanvasText;
  }

  .is-passed-over .bar { background: GrayText; opacity: 1 }
}
