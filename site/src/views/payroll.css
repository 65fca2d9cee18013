.payroll-badge {
  display: inline-flex;
  align-items: center;
  gap: 0.35rem;
  width: auto;
  min-height: 0;
  padding: 0.15rem 0.7rem;
  border-radius: 1rem;
  background: color-mix(in srgb, var(--tone) 9%, var(--card));
  box-shadow: 0 0 0 1px color-mix(in srgb, var(--tone) 35%, transparent);
  color: var(--tone);
  font-size: 0.8rem;
  font-weight: 600;
}

section { outline: none; scroll-margin: 1rem }
.verdict b { color: var(--tone) }

.meter {
  position: relative;
  display: flex;
  height: 1.1rem;
  margin-top: 1.4rem;
  border-radius: 3px;
  background: color-mix(in srgb, var(--absorbed) 18%, var(--card));
}

.meter > span { transition: width var(--glide) }
.in-hand { border-radius: 3px 0 0 3px; background: var(--cash) }

.collected {
  background: repeating-linear-gradient(135deg, var(--freed) 0 5px, color-mix(in srgb, var(--freed) 65%, var(--card)) 5px 10px);
}

.needed {
  position: absolute;
  inset: -1.2rem auto -0.2rem 0;
  padding-right: 0.3rem;
  border-right: 2px solid var(--foreground);
  font-size: 0.72rem;
  font-weight: 600;
  line-height: 1rem;
  text-align: end;
}

.late { display: grid; gap: 0.35rem; padding-top: 0.6rem; border-top: 1px solid var(--border) }

label {
  display: flex;
  align-items: center;
  gap: 0.6rem;
  margin: 0;
  font-weight: 400;
  cursor: pointer;
}

.who { flex: 1 }
.who small { display: inline-block; color: var(--muted-foreground) }
.amount { font-variant-numeric: tabular-nums }

/* The look gives the badge a border, which mustn't move the charts, and a theme would drop the stripes. */
@media (forced-colors: active) {
  .payroll-badge { margin-block: -1px }
  .meter { outline: 1px solid }
  .in-hand { background: Highlight }

  .collected {
    forced-color-adjust: none;
    background: repeating-linear-gradient(135deg, Highlight 0 7px, Canvas 7px 10px);
  }
}
