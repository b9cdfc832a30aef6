.gauges { display: flex; gap: 18px; margin: 0; padding: 8px 16px }
.gauges > div { display: block }
.gauges dt { color: var(--faint); font-size: 0.7rem; letter-spacing: 0.06em }
.gauges dd { margin: 0; font-size: 1.5rem; font-weight: 700; font-variant-numeric: tabular-nums; line-height: 1.2 }
.speed { width: 2.2rem }
.underfoot { width: 5.2rem }
.tin { min-width: 1.8rem }
.to-go { white-space: nowrap }
.is-urgent dd { color: var(--coral) }

.plan { flex: 0 1 362px; min-width: 0 }
.plan canvas { display: block; width: 100% }

/* The camera finds this by its name, and keeps her above it (current_gap in stage.stet). */
.tip { margin: 0; padding: 5px 14px; font-size: 1rem; text-align: center }
.is-good-news { background: var(--mint); color: var(--ink); font-weight: 700 }

.pads { display: flex; gap: 8px; width: min(100%, 34rem) }

.pad {
  flex: 1;
  gap: 6px;
  min-width: 0;
  height: 3rem;
  padding: 0 10px;
  border: 1px solid var(--hairline);
  background: rgb(33 22 56 / 0.8);
  color: var(--cream);
  touch-action: none;
}

.pad-scuff { flex: 1.25 }
.pad[aria-pressed="true"] { background: var(--gold); color: var(--ink) }
.pad kbd { border-color: currentColor; background: none; color: inherit; opacity: 0.8 }

/* For thumbs, the pads grow and move out to the two corners. */
@media (pointer: coarse), (max-width: 600px) {
  .pads { width: 100% }
  .pad { flex-direction: column; gap: 2px; max-width: 6rem; height: min(5rem, 17vh) }
  .pad :global(svg) { width: 1.6rem; height: 1.6rem }
  .pad kbd { display: none }
  .pad-crouch { margin-inline-start: auto }
}

@media (max-width: 600px) {
  .gauges { gap: 10px; padding: 6px 12px }
  .gauges dd { font-size: 1.15rem }
  .underfoot { width: 4rem }
  .plan { flex-basis: 100%; order: 1 }
}

/* A small phone on its side can't spare a row for the plan, so it goes beside the gauges. */
@media (min-width: 520px) and (max-width: 600px) and (orientation: landscape) {
  .plan { flex: 1 1 0; order: 0 }
}

/* On a phone that's on its side, the tip goes between the thumbs. */
@media (pointer: coarse) and (max-height: 520px) and (min-width: 660px) {
  .tip { position: absolute; bottom: 0; max-width: calc(100% - 26rem); font-size: 0.85rem }
}
