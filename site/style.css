@import "stet/look";
@import "./felt.css";
@import "./layout.css";

@palette { color: #1f6aa5; gray: warm }

:root {
  --paper: #faf4e6;
  --black: #1d1a20;
  --pencil: #665c50;
  --night: #17263c;
  --mist: #b9cbe0;
  --water: #2f8fdc;
  --sky: #7cc8ff;
  --gold: #f8c653;
  --lifted: 0 6px 22px #0007;
  --font-sans: "Iowan Old Style", "Palatino Linotype", Palatino, Georgia, "Liberation Serif", serif;
  --font-size: 16px;
}

/* A scroll bar that came and went with the lens's words would push the map aside. */
html { scrollbar-gutter: stable; background: radial-gradient(ellipse at 50% 100%, #2b4c70, var(--night) 75%) fixed var(--night); }
body { background: none; }

/* A small heading, with a figure at its far end. */
.caption { display: flex; justify-content: space-between; gap: 12px; margin: 0 0 4px; font-size: 16px; color: white; }
:where(.caption span) { font-weight: normal; color: var(--mist); }

/* A loose sheet beside the map. */
.note { padding: 14px 16px; border-radius: 5px; background: var(--paper); color: var(--black); box-shadow: var(--lifted); }

@media (prefers-reduced-motion: reduce) {
  * { animation: none !important; transition: none !important; }
  .dissolving { translate: var(--east) var(--south); }
  .dissolving .hair { display: none; }
  .dissolving .scenery { opacity: 0.2; }
}
