@import "stet/look";

@palette { color: #ffc23d }

:root {
  --radius: 12px;
  --font-heading: Rockwell, "Roboto Slab", Georgia, serif;
  --ink: #2a1b3d;
  --cream: #fff4dc;
  --faint: #cdbfe0;
  --gold: #ffd257;
  --coral: #ff8b8b;
  --mint: #7ff0c8;
  --hairline: rgb(255 244 220 / 0.18);
  --edge: clamp(8px, 2vmin, 20px);
}

body { margin: 0; overflow: hidden; background: #232660 }
main { color: var(--cream); outline: none }

.scene { position: fixed; inset: 0; width: 100%; height: 100% }

.panel {
  border: 1px solid var(--hairline);
  border-radius: 16px;
  background: rgb(33 22 56 / 0.88);
}

button.primary { border-color: transparent; background: var(--gold); color: var(--ink); font-weight: 700 }
button.primary:hover { background: #ffe08a }

/* The camera measures these two and .tip, and keeps her between them (current_gap in
   src/views/stage.stet). If one of the three is renamed, it silently stops doing so. */
.top, .bottom {
  position: fixed;
  inset-inline: var(--edge);
  display: flex;
  gap: 8px;
  user-select: none;
  -webkit-user-select: none;
}

.top { top: var(--edge); align-items: start }
.bottom { bottom: var(--edge); flex-direction: column; align-items: center }

/* A card, and the notice if there is one. The card scrolls if there isn't room for both. */
.cards { position: fixed; inset: var(--edge); display: flex; flex-direction: column; align-items: end; gap: 8px }

/* A card that sits in the sky, over the low end of the slide. The camera finds it by this name, and
   takes it to be in the top right corner (current_screen in src/views/stage.stet). */
.sheet {
  display: grid;
  gap: 14px;
  width: min(29rem, 100%);
  max-height: 100%;
  padding: 20px 22px;
  overflow-y: auto;
}

:where(.sheet) :is(h1, h2, p) { margin: 0 }
:where(.sheet) h2 { font: 700 1.6rem / 1.25 var(--font-heading) }
.sheet .eyebrow { color: var(--faint); font-size: 0.85rem }
.actions { display: flex; flex-wrap: wrap; gap: 8px }
.actions .primary { flex: 1 }
:where(button:not(.primary)) { border-color: var(--hairline); background: rgb(255 244 220 / 0.08); color: var(--cream) }
:where(button:not(.primary):hover) { background: rgb(255 244 220 / 0.18) }
button.panel { border-radius: var(--radius); background: rgb(33 22 56 / 0.88) }
button.panel:hover { background: #453266 }
.tools { display: flex; gap: 6px; margin-inline-start: auto }

@media (max-width: 600px) {
  .top { flex-wrap: wrap }
}

@media (max-height: 520px) {
  .sheet { gap: 8px; width: min(24rem, 100%); padding: 12px 14px; font-size: 0.8rem }
  .sheet .eyebrow { font-size: 0.75rem }
}

/* On a phone that's on its side, the notice goes beside the card. */
@media (max-height: 520px) and (min-width: 568px) {
  .cards { flex-direction: row-reverse; align-items: start }
  .sheet { flex: none }
}

/* Two cards have more to hold, so on a phone they're packed tighter. The orders may offer a night
   once the player has a star on any slide, and a night's report adds its score and hump speeds. */
@media (max-width: 600px), (max-height: 520px) {
  .sheet:is(.has-stars, .is-night) { gap: 6px; padding: 10px 14px; font-size: 0.8rem }
  .sheet:is(.has-stars, .is-night) h2 { font-size: 1.2rem }
  :is(.has-stars, .is-night) .eyebrow { font-size: 0.75rem }
  :is(.has-stars, .is-night) .actions { gap: 6px }
  :is(.has-stars, .is-night) .actions button { padding-inline: 10px; font-size: 0.85rem }
}
