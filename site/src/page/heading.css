/* It spans the window and stays in sight, whatever the scoreboard does to the fair. */
header {
  position: fixed;
  visibility: visible;
  inset: 0 0 auto;
  display: flex;
  flex-wrap: wrap;
  justify-content: space-between;
  gap: 0.2rem 1rem;
  padding: 1rem 1.5rem 1.5rem;
  background: linear-gradient(#0b1026e0, #0b102690 55%, transparent);
  pointer-events: none;
}

h1 { margin: 0; font: italic 600 2.1rem/1.15 var(--font-heading); color: var(--gold); }
p { margin: 0.15rem 0 0; font-size: 0.9rem; color: var(--faded); }

dl { display: flex; gap: 1.8rem; margin: 0; text-align: right; }
dl > div { min-width: 7rem; }
dt, dd { margin: 0; font-size: 0.75rem; line-height: 1.25; color: var(--faded); }
dt { color: var(--gold); }
.amount { font: 600 1.7rem/1.1 var(--font-heading); font-variant-numeric: lining-nums tabular-nums; color: var(--cream); }

@media (width < 940px), (height < 560px) {
  header { padding: 0.4rem 0.75rem; }
  h1 { font-size: 1.3rem; }
  p, dd:not(.amount) { display: none; }
  dl { gap: 0; text-align: left; }
  dl > div { min-width: min(7.5rem, 31vw); }
  .amount { font-size: 1.15rem; }
}
