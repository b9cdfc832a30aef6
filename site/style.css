@import "stet/look";

@palette { color: #ffc23d }

body { margin: 0; overflow: hidden; background: #232660 }

.scene { position: fixed; inset: 0; width: 100%; height: 100% }
