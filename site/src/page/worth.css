.headline { margin: 0.2em 0 0.45em; font-size: 1.1em; color: var(--cream); }

.promised { --ink: var(--promised); }
.delivered { --ink: var(--gold); }
.turns { --ink: #5fd4c4; }

.legend, li { display: grid; grid-template-columns: minmax(8.4em, 1fr) 2em minmax(10em, 1fr) 2em; column-gap: 0.9em; white-space: nowrap; }
.legend { padding-bottom: 0.2em; border-bottom: 1px solid #ffffff20; }
.legend > *, li > span { color: var(--ink, inherit); }
.legend > .promised, .legend > .turns, li > .promised, li > .turns { justify-self: end; }

ol { margin: 0; padding: 0; list-style: none; transition: opacity 0.2s; }

/* Rows that are out of date dim at once. */
ol[aria-busy="true"] { opacity: 0.35; transition: none; }

li { position: relative; align-items: center; margin: 0; padding-top: clamp(0.25em, 1.5vh - 6px, 0.8em); row-gap: 1px; }
li > span { display: flex; align-items: center; gap: 0.35em; }
.course b { color: var(--trim); }
.delivered .amount { min-width: 1.9em; text-align: right; }
.gain { color: var(--cream); }
.no-gain, em { color: #ff9c8f; }
em { font-size: 0.92em; }

/* The promise is a striped band, and the other two bars lie on it, to show what they fall short by. */
.bars { position: relative; grid-column: 1 / -1; height: clamp(10px, 2.4vh - 4px, 1.4em); }
i { position: absolute; left: 0; border-radius: 0 3px 3px 0; background: var(--ink); }
i.promised { height: 100%; background: repeating-linear-gradient(120deg, #b9aee660 0 3px, #b9aee630 3px 6px); box-shadow: inset -2px 2px var(--ink); }
i.delivered { top: 28%; height: 40%; background: linear-gradient(90deg, #e08a3c, var(--ink)); }
i.turns { top: 75%; height: 25%; }

.footnote { margin: 0.6em 0 0; font-size: 0.92em; font-style: italic; }

/* Eight rows and the record have to fit here without scrolling. */
@media (width >= 940px) and (560px <= height < 640px) {
  .footnote { display: none; }
}

/* Here the panel may scroll, and the figures need their names. */
@media (width < 940px), (height < 560px) {
  .legend { position: sticky; z-index: 1; top: calc(-0.5em - 9px); padding-top: 0.2em; background: #221839; }
}
