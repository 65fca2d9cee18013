section.panel { container-type: inline-size; gap: 0.4rem }
section.panel > header { align-items: center; row-gap: 0.4rem }

.columns-of-months { --plot-height: 5.6rem; position: relative; display: flex; margin-top: 0.3rem }
.month { flex: 1 1 0; min-width: 0 }
.month:hover { background: var(--muted) }
.plot { position: relative; display: block; height: var(--plot-height) }

.bar {
  position: absolute;
  inset-inline: 18%;
  border-radius: 2px;
  background: var(--gold);
  opacity: 0.45;
}

.is-brushed .bar { opacity: 1 }

.label {
  display: block;
  padding-bottom: 0.1rem;
  color: var(--muted-foreground);
  font-size: 0.66rem;
  text-align: center;
  white-space: nowrap;
}

.is-brushed .label, .label.is-year { color: var(--foreground) }
.label.is-year { font-weight: 700 }

svg, .gridlines {
  position: absolute;
  inset: 0;
  width: 100%;
  height: var(--plot-height);
  overflow: visible;
  pointer-events: none;
}

line, polyline { fill: none; vector-effect: non-scaling-stroke }
line { stroke: var(--input) }
polyline { stroke: var(--cash); stroke-width: 2.25; stroke-linejoin: round }

.gridlines span { position: absolute; inset-inline: 0; border-bottom: 1px solid var(--border) }

/* The amounts hang in a margin to the left of the months, beyond the reach of the brush's handle. */
.beside-axis { margin-left: 3rem }

.gridlines small {
  position: absolute;
  right: calc(100% + 0.7rem);
  translate: 0 -50%;
  color: var(--muted-foreground);
  font-size: 0.62rem;
  line-height: 1.2;
}

.legend { display: flex; gap: 1.1rem; font-size: 0.75rem; line-height: 1 }
.legend span { display: flex; align-items: center; gap: 0.35rem }

.legend span::before {
  content: "";
  width: 0.7rem;
  height: 0.7rem;
  border-radius: 2px;
  background: var(--fill);
}

.legend .is-cash::before { width: 1rem; height: 2.5px }

/* On a phone there's only room to name the first month of each quarter. */
@container (width < 40rem) {
  .segmented button { padding-inline: 0.5rem; font-size: 0.8rem }
  .beside-axis { margin-left: 2.5rem }
  .month:not(:nth-of-type(3n + 1)) .label { visibility: hidden }
}

@container (width < 18.5rem) {
  .segmented button { padding-inline: 0.25rem }
}

/* The cash line has a halo, since a theme may have it as dark or as light as the bars. */
@media (forced-colors: active) {
  .bar { background: GrayText; opacity: 1 }
  .is-brushed .bar { background: Highlight }
  .legend .is-cash { --fill: CanvasText }
  line, polyline { stroke: CanvasText }
  polyline { filter: drop-shadow(0 1px Canvas) drop-shadow(0 -1px Canvas) }
}
