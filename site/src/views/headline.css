/* The room that the words keep at each width is in stillness.css. */
.headline { display: grid; gap: 0.2rem; align-content: start }

.eyebrow { display: flex; align-items: center; justify-content: space-between; gap: 0.4rem 1rem }

.months {
  color: var(--muted-foreground);
  font-size: 0.8rem;
  font-weight: 600;
  letter-spacing: 0.08em;
  text-transform: uppercase;
}

h1 {
  font-size: clamp(1.6rem, 2.75vw, 2.4rem);
  font-weight: 400;
  line-height: 1.18;
  letter-spacing: -0.015em;
}

h1 strong { color: var(--tone); font-weight: 600 }

.culprits { font-size: 1.02rem; line-height: 1.55 }

.culprits button {
  color: var(--absorbed);
  font: inherit;
  font-weight: 600;
  text-decoration: underline dotted;
  text-underline-offset: 0.22em;
}

.culprits button[aria-pressed="true"] { background: none; text-decoration: underline solid 2px }

@media (width < 46rem) {
  .eyebrow { flex-direction: column-reverse; align-items: start }
  .eyebrow { gap: 0.7rem }
  .culprits { font-size: 0.95rem }
}
