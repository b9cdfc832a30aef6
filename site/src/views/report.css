.outcomes { display: grid; margin: 0; padding: 0; list-style: none }

.outcomes li {
  display: flex;
  justify-content: space-between;
  gap: 12px;
  margin: 0;
  padding: 5px 0;
  border-top: 1px solid var(--hairline);
}

.outcome { display: inline-flex; align-items: center; gap: 7px; white-space: nowrap }
.has-passed { color: var(--mint) }
.has-failed { color: var(--coral) }

.award { display: flex; align-items: center; justify-content: space-between; font-size: 2.2rem }
.award small { color: var(--faint); font-size: 0.85rem }

.score { display: flex; flex-wrap: wrap; justify-content: space-between; column-gap: 12px; font-weight: 700 }
.score strong { color: var(--gold) }
.hump-speeds span { color: var(--faint) }
.hump-speeds b { white-space: nowrap }

/* While the dummies ride, the card keeps out of their way. */
.is-watching { gap: 8px; width: min(22rem, 100%); padding: 12px 16px }
.is-watching h2 { font-size: 1.2rem }

@media (max-width: 600px), (max-height: 520px) {
  .is-night .outcomes li { padding: 1px 0 }
}
