/* The amounts hang to the left of the days, the paydays are named above them, and the lowest below. */
.daily { margin-left: 3.4rem; font-size: 0.72rem; line-height: 1.2 }
.days { position: relative; height: 11rem; margin-block: 1.5rem 1.7rem }
.days span, small { position: absolute }
small { font-size: inherit; white-space: nowrap }

.rule { inset-inline: 0; border-bottom: 1px solid var(--border); color: var(--muted-foreground) }
.rule small { right: calc(100% + 0.3rem); translate: 0 -50% }
.zero { z-index: 1; border-color: var(--foreground); color: var(--foreground); font-weight: 700 }

.day {
  left: var(--across);
  translate: -50%;
  background: color-mix(in srgb, var(--fill) 55%, var(--card));
  transition: bottom var(--glide), height var(--glide);
}

.day.is-lowest { background: var(--fill) }

.payday { inset: -1.4rem auto 0 var(--across); border-left: 1px dashed var(--foreground) }
.payday small { left: 0.25rem; font-weight: 600 }

.lowest { inset: 0; z-index: 1; color: var(--tone) }

.lowest::before {
  content: "";
  position: absolute;
  inset: calc(100% - var(--level)) auto -0.7rem var(--across);
  border-left: 1px solid;
}

.dot {
  inset: auto auto var(--level) var(--across);
  width: 0.7rem;
  height: 0.7rem;
  translate: -50% 50%;
  border: 2px solid var(--card);
  border-radius: 50%;
  background: var(--tone);
}

/* It shifts by as much of its own width as it is across, so it stays inside the chart at both ends. */
.lowest small {
  top: calc(100% + 0.7rem);
  left: var(--across);
  translate: calc(-1 * var(--across));
  font-weight: 700;
}

.ends { display: flex; justify-content: space-between; color: var(--muted-foreground) }

/* On a small phone, a payday's date goes on a second line. */
@container (width < 20rem) {
  .days { margin-top: 2.1rem }
  .payday { top: -2.1rem }
  .payday small { width: 4.5em; white-space: normal }
}

@media (forced-colors: active) {
  .day { background: Highlight }
}
