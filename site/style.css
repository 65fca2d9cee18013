@import "stet/look";

@palette { color: #24557f; gray: warm }

:root {
  --font-heading: "Iowan Old Style", "Palatino Linotype", Charter, Georgia, "Liberation Serif", serif;
  --radius: 8px;
  --background: var(--card);
  --paper: light-dark(#f7f3ec, #161412);
  --profit: light-dark(#8a6408, #e0b650);
  --gold: light-dark(#d9a733, #d4a83e);
  --cash: light-dark(#24557f, #86b8e6);
  --absorbed: light-dark(#b4432a, #f08c70);
  --freed: light-dark(#237560, #62c4a6);
  --glide: 280ms ease-out;
}

@media (prefers-reduced-motion: reduce) {
  :root { --glide: 0s }
}

html, body { background: var(--paper) }
h1, h2, h3, p, ul, ol, dl, dd { margin: 0 }

/* A tone is for text, and its fill for bars. They differ only where the text has to be darker. */
.is-profit, .is-cash, .is-absorbed, .is-freed, .is-level { --fill: var(--tone) }
.is-profit { --tone: var(--profit); --fill: var(--gold) }
.is-cash { --tone: var(--cash) }
.is-absorbed { --tone: var(--absorbed) }
.is-freed { --tone: var(--freed) }
.is-level { --tone: var(--muted-foreground) }

.page { max-width: 86rem; margin-inline: auto; padding: 0 clamp(0.75rem, 2.5vw, 2rem) 3rem }
.page > main { display: grid; grid-template-columns: minmax(0, 1fr); gap: 1rem }

.masthead {
  display: flex;
  flex-wrap: wrap;
  justify-content: space-between;
  gap: 0 1rem;
  margin-bottom: 0.9rem;
  padding-block: 0.65rem;
  border-bottom: 3px double var(--input);
  font-size: 0.85rem;
}

.masthead .title { display: flex; align-items: center; gap: 0.45rem; font-weight: 700 }

.board { display: grid; grid-template-columns: minmax(0, 1fr); gap: 1rem }
.board > .stack { display: grid; grid-template: auto 1fr / minmax(0, 1fr); gap: 1rem }

.pair { display: grid; grid-template-columns: minmax(0, 1fr); gap: 1rem }

@media (width >= 70rem) {
  /* The bridge stays in sight, and doesn't stretch, when a long chart is unfolded beside it. */
  .board > .stack { position: sticky; top: 1rem; min-height: min-content; max-height: 44rem }
  .pair { grid-template-columns: minmax(0, 1fr) minmax(0, 1.25fr) }
  /* The look-ahead is right under the payroll check's ticks, whether or not the accounts are beside them. */
  .pair > #look-ahead { grid-area: 2 / 1 / auto / -1 }
  .board { grid-template-columns: minmax(0, 1.8fr) minmax(0, 1fr) }
}

.panel {
  display: grid;
  grid-template-columns: minmax(0, 1fr);
  align-content: start;
  gap: 0.5rem;
  padding: 0.8rem 1rem;
  border: 1px solid var(--border);
  border-radius: calc(var(--radius) * 1.4);
  background: var(--card);
}

.panel > header {
  display: flex;
  flex-wrap: wrap;
  align-items: baseline;
  justify-content: space-between;
  gap: 0.2rem 1rem;
}

.panel h2 { font-family: var(--font-heading); font-size: 1.2rem; font-weight: 600 }
[role="tooltip"] { max-width: min(24rem, 90vw) }
.hint { color: var(--muted-foreground); font-size: 0.8rem }

/* A contrast theme paints over every background but those in its own colors. */
@media (forced-colors: active) {
  .is-profit, .is-cash, .is-absorbed, .is-freed, .is-level { --tone: CanvasText; --fill: Highlight }
}
