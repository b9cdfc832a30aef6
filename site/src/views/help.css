.help { width: min(33rem, 100% - 2 * var(--edge)); padding-bottom: 0; border: 1px solid var(--hairline); background: #261a40; color: var(--cream) }
h2 { margin: 0 0 10px; font: 700 1.6rem / 1.25 var(--font-heading) }
ul { display: grid; gap: 8px; padding: 0; list-style: none }
li { margin: 0 }
b { color: var(--gold) }
.help :global(kbd) { border-color: var(--faint); border-radius: 5px; color: var(--cream) }
.help :global(kbd.shortcut) { border: 0 }
.help :global(dl > *) { border-color: var(--hairline) }

/* The focus starts on a button. With these always in view, that doesn't scroll past the start. */
.help-foot { position: sticky; bottom: 0; display: grid; gap: 8px; padding-block: 10px 16px; background: inherit }
