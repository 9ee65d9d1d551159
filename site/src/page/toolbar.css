footer {
  position: absolute;
  inset: auto 0 0;
  display: flex;
  align-items: center;
  justify-content: space-between;
  gap: 0 1.5rem;
  padding: 1.2rem 1.5rem 0.8rem;
  background: linear-gradient(transparent, #0b1026a0 45%, #0b1026e0);
  font-size: 0.9rem;
  pointer-events: none;
}

p { display: flex; flex-wrap: wrap; gap: 0 1.2em; margin: 0; color: var(--faded); }
.keys { flex-basis: 100%; }
b { color: var(--gold); }

/* These stay at the bottom, clear of the signs, however many lines the hints take. */
.controls { display: flex; align-items: center; gap: 0.2rem; margin-top: auto; pointer-events: auto; }
label { display: flex; align-items: center; gap: 0.6rem; margin: 0 0.6rem 0 0; font: inherit; white-space: nowrap; }
input { width: min(9rem, 22vw); }
button[aria-pressed="true"] { color: var(--gold); }

@media (width < 940px), (height < 560px) {
  footer { padding: 0.3rem 0.75rem; font-size: 0.75rem; }
}

/* The slider's label goes above it, so that all the controls fit a phone. */
@media (width < 768px) {
  .controls { gap: 0; }
  label { flex-direction: column; gap: 0; margin-right: 0.25rem; line-height: 1.2; }
}

@media (width < 640px) {
  footer { flex-direction: column; }
  p { justify-content: center; column-gap: 0.6em; line-height: 1.3; }
}

/* On the narrowest phones, the buttons share what the slider leaves. */
@media (width < 380px) {
  .controls { max-width: 100%; }
  label { flex: none; }
  button { flex: 0 1 auto; min-width: 0; }
}
