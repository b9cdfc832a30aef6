h1 {
  margin-bottom: 6px;
  color: var(--gold);
  font: 700 clamp(1.6rem, 7vw, 2.2rem) / 1.15 var(--font-heading);
  text-shadow: 0 3px 0 #b02f45;
}

hgroup p { color: var(--cream) }

.job-tabs { display: flex; gap: 5px; width: 100%; margin: 0; padding: 0; border: 0; background: none; box-shadow: none; overflow: visible }

.job-tabs :global([role="tab"]) {
  position: relative;
  flex: 1;
  flex-direction: column;
  gap: 2px;
  min-width: 0;
  height: auto;
  padding: 5px 0 7px;
  border: 1px solid var(--hairline);
  border-radius: 10px;
  color: var(--cream);
  font-size: 0.75rem;
}

.job-tabs :global([aria-selected="true"]) { border-color: var(--gold); background: rgb(255 210 87 / 0.16); box-shadow: none }
.job-number { font-size: 1.05rem; font-weight: 700; line-height: 1.2 }
.job-moon { position: absolute; top: 2px; right: 1px; display: flex }

.job { display: grid; gap: 6px; margin: 0; padding: 0 }
header { display: flex; flex-wrap: wrap; align-items: baseline; justify-content: space-between; column-gap: 10px }
header h2 { font-size: 1.2rem }
.advice { min-height: 2lh; font-style: italic }
.dummies { display: flex; flex-wrap: wrap; gap: 2px 12px; color: var(--faint); font-size: 0.8rem }

@media (max-height: 520px) {
  h1 { margin-bottom: 2px; font-size: 1.5rem }
}

/* A player with a star has no more need of the introduction. */
@media (max-width: 600px), (max-height: 520px) {
  .has-stars hgroup p { display: none }
  .has-stars .job { gap: 4px }
}
