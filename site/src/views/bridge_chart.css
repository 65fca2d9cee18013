section { container-type: inline-size; grid-template-rows: auto 1fr auto }

.bridge { display: grid; grid-template-columns: repeat(7, minmax(0, 1fr)); margin-inline: -0.5rem }

.step {
  --behind: var(--card);
  display: grid;
  grid-template: "plot" minmax(10.5rem, 1fr) "name" auto "caption" 2.1rem / minmax(0, 1fr);
  align-items: stretch;
  gap: 0;
  padding: 1.7rem 0 0;
  border-radius: var(--radius);
  background: var(--behind);
  text-align: center;
  white-space: normal;
}

.step:hover { --behind: var(--muted) }
.step[aria-pressed="true"] { --behind: color-mix(in srgb, var(--fill) 11%, var(--card)) }
.has-choice .step[aria-pressed="false"]:not(:hover) .bar { opacity: 0.4 }

/* A name shrinks with a narrow column, since wrapping it would lift that one step's bar. */
.name {
  grid-area: name;
  margin-top: 0.6rem;
  font-size: min(0.8rem, 1.8cqi);
  font-weight: 600;
  white-space: nowrap;
}

.caption {
  grid-area: caption;
  padding-inline: 0.6rem;
  color: var(--muted-foreground);
  font-size: 0.72rem;
  line-height: 1.2;
}

.plot { grid-area: plot; position: relative }

/* The line of zero comes before the bar, and the line that leads on to the next step after it. */
.plot::before, .plot::after, .bar, .amount {
  content: "";
  position: absolute;
  transition: all var(--glide);
}

.plot::before { inset: auto 0 var(--zero); border-top: 1px solid var(--input) }

.plot::after {
  inset: auto -17% var(--level) 83%;
  border-top: 1px dashed var(--foreground);
  opacity: 0.6;
  z-index: 1;
}

.step:last-child .plot::after { display: none }

.bar {
  inset: auto 17% var(--offset);
  height: max(var(--length), 2px);
  border-radius: 3px;
  background: var(--fill);
}

.amount {
  inset: auto 0 calc(var(--offset) + var(--length) + 0.2rem);
  width: fit-content;
  margin-inline: auto;
  padding-inline: 0.15rem;
  background: var(--behind);
  z-index: 2;
  line-height: 1.2;
  color: var(--tone);
  font-size: 0.86rem;
  font-weight: 700;
  font-variant-numeric: tabular-nums;
  white-space: nowrap;
}

.bank-check {
  display: flex;
  gap: 0.5rem;
  padding-top: 0.6rem;
  border-top: 1px solid var(--border);
  color: var(--muted-foreground);
  font-size: 0.8rem;
}

.bank-check b { color: var(--foreground); font-weight: 600; white-space: nowrap }
.bank-check :global(svg) { flex: none; margin-top: 0.1rem; color: var(--freed) }

/* Where seven columns won't fit, the bridge runs down the page. */
@container (width < 40rem) {
  .bridge { grid-template-columns: minmax(0, 1fr) }

  .step {
    position: relative;
    grid-template: "name caption" auto "plot plot" 1.3rem / auto minmax(0, 1fr);
    align-items: baseline;
    padding: 0.35rem 0.5rem;
    text-align: start;
  }

  .name { margin: 0; font-size: 0.8rem }
  .caption { visibility: hidden; white-space: nowrap }
  .plot { align-self: stretch }
  .plot::before { inset: 0 auto 0 var(--zero); border: 0; border-left: 1px solid var(--input) }

  .plot::after {
    inset: 85% auto -2.1rem var(--level);
    border: 0;
    border-left: 1px dashed var(--foreground);
    opacity: 0.3;
  }

  .bar { inset: 15% auto 15% var(--offset); width: max(var(--length), 2px); height: auto }
  .amount { inset: auto 0 100% auto }
}

/* The look's border would move the bars, and it leaves a pressed button's colors to us. */
@media (forced-colors: active) {
  .step { border: 0 }

  .step[aria-pressed="true"] {
    --behind: Canvas;
    --foreground: CanvasText;
    --muted-foreground: CanvasText;
    --input: CanvasText;
    box-shadow: inset 0 0 0 2px Highlight;
    color: CanvasText;
  }

  .has-choice .step[aria-pressed="false"]:not(:hover) .bar { background: GrayText; opacity: 1 }
}
