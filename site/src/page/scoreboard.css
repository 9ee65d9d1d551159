/* It hangs between the figures and the controls, in the strip that style.css takes from the fair. */
aside {
  --promised: #c4baf0;
  position: absolute;
  inset: 5.25rem 0.75rem 3.7rem auto;
  display: flex;
  flex-direction: column;
  gap: 0.8em;
  width: calc(var(--scoreboard-strip) - 1rem);
  padding: calc(0.5em + 9px) 1.1em 0.7em;
  overflow: hidden auto;
  overscroll-behavior: contain;
  border: 1px solid #f5c66b70;
  border-radius: 0.8rem;
  color: var(--faded);
  /* A scalloped awning, in the big top's stripes. */
  background:
    radial-gradient(circle at 9px 0, #d2354f 8.5px, transparent 9.5px) 0 0 / 36px 10px repeat-x local,
    radial-gradient(circle at 27px 0, var(--cream) 8.5px, transparent 9.5px) 0 0 / 36px 10px repeat-x local,
    linear-gradient(#271a40, #14122e 70%);
  box-shadow: 0 4px 24px #0009;
  font-size: clamp(0.7rem, min(1.7vh, 0.95vw), 1rem);
  line-height: 1.2;
  font-variant-numeric: lining-nums tabular-nums;
}

aside:focus-visible { outline: 2px solid var(--gold); outline-offset: -2px; }

aside :global(h2) { margin: 0; font: italic 600 1.5em/1.1 var(--font-heading); color: var(--gold); }

@media (width < 940px), (height < 560px) {
  aside { top: 3rem; bottom: 3.2rem; }
}

/* With no room beside the fair, it takes the fair's place. */
@media (width < 700px) {
  aside { inset: 4.6rem 0.4rem 3.2rem; width: auto; padding-inline: 0.7em; }
}

@media (width < 700px) and (height < 480px) {
  aside { top: 0.3rem; }
}
