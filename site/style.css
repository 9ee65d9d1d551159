@import "stet/look";

@palette { color: #f0b852; gray: cool }

:root {
  --cream: #fff1d6;
  --gold: #f5c66b;
  --faded: #c3c2d4;
  --font-heading: "Iowan Old Style", "Palatino Linotype", Palatino, Georgia, serif;
}

html, body { margin: 0; height: 100%; overflow: hidden; background: #111a33; }
main { position: fixed; inset: 0; overflow: clip; user-select: none; color: var(--cream); background: none; }
.fair { position: absolute; inset: 0; overflow: clip; isolation: isolate; }
.fair, .tips, .tips * { touch-action: none; }
canvas { position: absolute; z-index: -1; inset: 0; width: 100%; height: 100%; cursor: crosshair; }
/* The crosshair shows that it has the focus. */
canvas:focus { outline: none; }
canvas.over-track { cursor: grab; }

/* The scoreboard takes a strip from the fair, whose lawn fades toward it. */
.with-scoreboard { --scoreboard-strip: clamp(22.5rem, 30vw, 32rem); }
.with-scoreboard .fair { right: var(--scoreboard-strip); }
.with-scoreboard .fair::after { content: ""; position: absolute; z-index: -1; inset: 0 0 0 auto; width: 14px; background: linear-gradient(90deg, transparent, #111a33); pointer-events: none; }

/* If that would leave too little, the scoreboard covers the fair and its hints. */
@media (width < 700px) {
  .with-scoreboard .fair { right: 0; }
  .with-scoreboard :is(.fair, footer p) { visibility: hidden; }
}

/* A track has its pace's color, and its number in a disc of that. */
.walk { --trim: #7cc4ff; }
.trot { --trim: #ffc45e; }
.gallop { --trim: #ff8aa8; }
.numeral { flex: none; width: 14px; border-radius: 50%; color: #1a1230; background: var(--trim); font: 700 11px/14px var(--font-sans); text-align: center; }

.notice { position: absolute; top: 50%; left: 50%; translate: -50% -50%; }
