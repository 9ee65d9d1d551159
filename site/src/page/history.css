section { display: flex; flex: 1 0 auto; flex-direction: column; }

.left { --ink: var(--gold); }
.promised { --ink: var(--promised); }
.waiting { --ink: #ff7fa3; }

.titles { display: flex; flex-wrap: wrap; align-items: baseline; justify-content: space-between; }
.key { display: flex; gap: 0.7em; }
.key span, .axis { color: var(--ink); }
.key span::before { content: ""; display: inline-block; width: 0.7em; margin-right: 0.25em; border-top: 2px solid; vertical-align: 0.25em; }
.key .left::before { border-top-width: 0.7em; vertical-align: 0; }
.key .promised::before { border-top-style: dotted; }

.total { margin: 0.2em 0 0.4em; font-size: 1.1em; color: var(--cream); }

.plot { display: grid; flex: 1; grid-template: minmax(4.5em, 1fr) auto / auto 1fr auto; gap: 0.15em 0.4em; max-height: 28em; font-size: 0.92em; }
.axis { display: flex; flex-direction: column; justify-content: space-between; line-height: 1; }
.axis.left { text-align: right; }
.times { display: grid; grid-column: 2; grid-template-columns: 1fr auto 1fr; }
.times :last-child { text-align: right; }

/* It takes its height from the plot, and not from its viewBox. */
svg { width: 100%; height: 0; min-height: 100%; overflow: visible; border-bottom: 1px solid #ffffff50; }
path { vector-effect: non-scaling-stroke; }
.rule { stroke: #ffffff1c; }
stop { stop-color: var(--gold); }
.area.left { fill: url(#left-glow); }
.area.waiting { fill: var(--ink); fill-opacity: 0.3; }
.line { fill: none; stroke: var(--ink); stroke-width: 1.5; stroke-linejoin: round; }
.line.promised { stroke-width: 2; stroke-dasharray: 2 2; }

/* The panel scrolls here, so the plot needn't be squeezed. */
@media (width < 940px), (height < 560px) {
  .plot { min-height: 10em; }
}
