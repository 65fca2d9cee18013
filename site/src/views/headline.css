.headline { display: grid; gap: 0.2rem; align-content: start }

.eyebrow { display: flex; align-items: center; justify-content: space-between; gap: 0.4rem 1rem }

.months {
  color: var(--muted-foreground);
  font-size: 0.8rem;
  font-weight: 600;
  letter-spacing: 0.08em;
  text-transform: uppercase;
}

h1 {
  font-size: clamp(1.6rem, 2.75vw, 2.4rem);
  font-weight: 400;
  line-height: 1.18;
  letter-spacing: -0.015em;
}

h1 strong { color: var(--tone); font-weight: 600 }

.culprits { font-size: 1.02rem; line-height: 1.55 }

.culprits button {
  color: var(--absorbed);
  font: inherit;
  font-weight: 600;
  text-decoration: underline dotted;
  text-underline-offset: 0.22em;
}

.culprits button[aria-pressed="true"] { background: none; text-decoration: underline solid 2px }

/* On a narrow screen the words wrap, and the timeline mustn't jump from under a finger as they change. */
@media (width < 78rem) {
  .culprits { min-height: 2lh }
}

/* A little wider, and the longest sentence fits on one line if it's slightly smaller. */
@media (78rem <= width < 82rem) {
  .culprits { font-size: 0.96rem }
}

@media (width < 46rem) {
  .eyebrow { flex-direction: column-reverse; align-items: start }
  .eyebrow { gap: 0.7rem }
  .culprits { font-size: 0.95rem }
}

/* On a small tablet no more room is kept, since the heading shrinks to stay on one line. The sentence's
   lines are whole pixels, so that two of them are exactly as high as the room for two. */
@media (42rem <= width < 46rem) {
  h1 { font-size: 3.45vw }
  .culprits { line-height: 1.5rem }
}

@media (width < 42rem) {
  .headline { min-height: 14rem }
}

@media (width < 22.5rem) {
  .headline { min-height: 18rem }
}

/* The look's border would make the lines taller than the room that's kept for them. */
@media (forced-colors: active) {
  .culprits button { border: 0 }
}
