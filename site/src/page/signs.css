.name, .track { white-space: nowrap; pointer-events: none; }

/* signage.stet keeps the signs clear of names of this size. */
.name {
  translate: -50% -100%;
  font: italic 600 clamp(0.8rem, 1.3vw, 1.3rem)/1.5 var(--font-heading);
  text-shadow: 0 1px 3px #000, 0 0 8px #000;
}

.track {
  display: flex;
  align-items: center;
  translate: -50% -50%;
  border: 1px solid color-mix(in srgb, var(--trim) 45%, transparent);
  border-radius: 1rem;
  color: var(--faded);
  background: #0d1128d0;
  font-size: 0.72rem;
  line-height: 1;
  font-variant-numeric: tabular-nums;
}

.numeral { margin-left: 3px; }

/* A long prediction may use the buttons' padding, so that its sign needn't grow. */
.prediction { flex: 1; margin: 0 -0.65rem 0 -0.1rem; text-align: center; }

.lines { position: absolute; inset: 0; width: 100%; height: 100%; pointer-events: none; }
line { stroke: var(--trim); stroke-width: 2; }
circle { fill: var(--trim); }

button { display: flex; align-items: center; height: 1.35rem; min-height: 0; padding: 0 0.25rem 0 0.65rem; border-radius: 1rem; cursor: pointer; pointer-events: auto; }
button:hover { color: white; }
.pace { padding: 0 0.2rem; color: var(--trim); font-weight: 700; }
