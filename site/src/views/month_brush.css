.track {
  position: relative;
  padding-top: 1rem;
  cursor: crosshair;
  touch-action: pan-y;
  user-select: none;
}

.brush {
  position: absolute;
  inset-block: 0;
  border: 1.5px solid var(--foreground);
  border-radius: 5px;
  background: color-mix(in srgb, var(--foreground) 4%, transparent);
  pointer-events: none;
  transition: left 90ms, width 90ms;
}

[role="slider"] { position: absolute; display: grid; place-items: center; pointer-events: auto }

.whole { inset: 0 0 auto; height: 0.9rem; background: var(--foreground); cursor: grab }

.whole::before {
  content: "";
  width: min(1.4rem, 60%);
  height: 5px;
  border-block: 1px solid var(--card);
}

.edge { top: 50%; width: 1.25rem; height: 2.75rem; translate: 0 -40%; cursor: ew-resize }
.start { left: calc(-0.625rem - 1px) }
.end { right: calc(-0.625rem - 1px) }

.edge::before {
  content: "";
  width: 0.55rem;
  height: 1.5rem;
  border: 1.5px solid var(--foreground);
  border-radius: 1rem;
  background: var(--card);
}

@media (prefers-reduced-motion: reduce) {
  .brush { transition: none }
}

@media (forced-colors: active) {
  .whole { background: CanvasText }
  .whole::before { border-color: Canvas }
}
