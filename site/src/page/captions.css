.caption {
  display: grid;
  translate: -50% calc(-100% - 10px);
  padding: 0.4rem 0.8rem;
  border-radius: 0.6rem;
  color: #2a1a33;
  background: var(--cream);
  box-shadow: 0 4px 18px #0009;
  font-size: 0.8rem;
  line-height: 1.3;
  text-align: center;
  white-space: nowrap;
  pointer-events: none;
  animation: appear 0.5s;
}

.caption strong { font: bold 1.1rem var(--font-heading); font-variant-numeric: lining-nums tabular-nums; }

.caption::after {
  content: "";
  position: absolute;
  top: 100%;
  left: calc(50% - 7px);
  border: 7px solid transparent;
  border-top-color: var(--cream);
}

@keyframes appear { from { opacity: 0; } }

.snore {
  font: italic bold 1.25rem var(--font-heading);
  text-shadow: 0 0 3px #000, 0 0 6px #000;
  pointer-events: none;
  animation: snore 1.8s ease-out infinite;
}

@keyframes snore {
  from { translate: 16px -28px; }
  70% { opacity: 1; }
  to { translate: 42px -46px; opacity: 0; }
}

.crosshair {
  display: flex;
  translate: -50% -50%;
  font-size: 2rem;
  filter: drop-shadow(0 0 2px #000) drop-shadow(0 0 2px #000);
  pointer-events: none;
}

.crosshair.pressing { color: var(--gold); scale: 0.8; }
