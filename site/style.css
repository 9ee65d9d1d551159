@import "stet/look";

html, body { margin: 0; height: 100%; overflow: hidden; background: #111a33; }
main { position: fixed; inset: 0; overflow: hidden; color: #fff1d6; background: none; }
canvas { position: absolute; inset: 0; width: 100%; height: 100%; touch-action: none; cursor: crosshair; }
canvas.over-track { cursor: grab; }

.notice { position: absolute; top: 50%; left: 50%; translate: -50% -50%; }
