.stars { display: inline-flex; color: rgb(255 244 220 / 0.3) }
.stars span { display: flex }
.stars :global(svg) { width: 1em; height: 1em }
.is-earned { color: var(--gold) }
.is-earned :global(svg) { fill: currentColor }

.moon { display: inline-flex; color: #dfe7ff; font-size: 0.8rem }
.moon :global(svg) { width: 1em; height: 1em; fill: currentColor }

.swatch { display: inline-flex; align-items: center; gap: 6px; white-space: nowrap }
