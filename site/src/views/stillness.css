/* Through a drag, nothing above the timeline changes size, and the browser has no cause to scroll. */
.page.is-held { height: var(--page-height); min-height: 100vh; overflow-y: clip; overflow-anchor: none }
.is-held > :global(main) { grid-template-rows: var(--headline-height) }
.is-held :global(.board > .stack) { position: relative; top: 0; margin-top: var(--stack-offset) }

/* The rest is the headline's room. Nothing is held when the months change by a button, a key or Back,
   or as a drag is let go, so this is what stops words that wrap from pushing the timeline down then. */
@media (width < 78rem) {
  .page :global(.culprits) { min-height: 2lh }
}

/* A little wider, and the longest sentence fits on one line if it's slightly smaller. */
@media (78rem <= width < 82rem) {
  .page :global(.culprits) { font-size: 0.96rem }
}

/* On a small tablet no more room is kept, since the heading shrinks to stay on one line. The sentence's
   lines are whole pixels, so that two of them are exactly as high as the room for two. */
@media (42rem <= width < 46rem) {
  .page :global(.headline h1) { font-size: 3.45vw }
  .page :global(.culprits) { line-height: 1.5rem }
}

@media (width < 42rem) {
  .page :global(.headline) { min-height: 14rem }
}

@media (width < 22.5rem) {
  .page :global(.headline) { min-height: 18rem }
}

/* The look's border would make the lines taller than the room that's kept for them. */
@media (forced-colors: active) {
  .page :global(.culprits button) { border: 0 }
}
