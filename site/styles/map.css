/* The map is printed on paper, so it keeps its own colours whatever is round it. */
.map {
  --paper: #fbf8ee;
  --ink: #26221c;
  --grid: #1273b0;
  --water: #3d9bd1;
  --margin: 2.4rem;

  display: grid;
  grid-template: var(--margin) auto var(--margin) auto / var(--margin) 1fr var(--margin);
  grid-template-areas: ". north ." "west window east" ". south ." "legend legend legend";
  border-radius: 6px;
  background: var(--paper);
  color: var(--ink);
  box-shadow: 0 18px 50px rgb(0 0 0 / 0.45);
  user-select: none;
}

.window {
  grid-area: window;
  position: relative;
  overflow: clip;
  aspect-ratio: 1;
  container-type: inline-size;
  outline: 1.5px solid var(--ink);
}

.window > svg { position: absolute; inset: 0; width: 100%; height: 100% }
.window > svg :is(path, rect, line) { vector-effect: non-scaling-stroke; fill-rule: evenodd }

.woods { fill: #7fb866; opacity: 0.5 }
.shadow { fill: #3a3d63; opacity: 0.055; transition: opacity 0.4s }
.contour { fill: none; stroke: #b4713a; stroke-width: 0.6; stroke-opacity: 0.55 }
.contour.index { stroke-width: 1.1; stroke-opacity: 0.75 }
.beck { fill: none; stroke: var(--water); stroke-width: 1; stroke-linecap: round }
.beck.river { stroke-width: 2 }
.tarn { fill: #bfe2f3; stroke: var(--water); stroke-width: 1 }
.neatline { fill: none; stroke: var(--ink); stroke-width: 1.5 }
.close .shadow { opacity: 0.02 }
.distant :is(.contour, .beck) { display: none }
.far-country path { stroke: #b4713a; stroke-width: 0.5; stroke-opacity: 0.3 }
.far-country { opacity: 0.55 }

.mesh { fill: none; stroke: var(--grid); stroke-width: 1.3 }
.mesh.every-10000 { stroke-width: 1.6 }
.mesh:is(.every-500, .every-100) { stroke-width: 0.9; stroke-opacity: 0.5 }
.mesh:is(.every-50, .every-10) { stroke-width: 0.7; stroke-opacity: 0.4 }

.margin { position: relative; color: #0c5d92; font: 700 1rem/1 var(--font-sans); font-variant-numeric: tabular-nums }
.margin.north { grid-area: north }
.margin.south { grid-area: south }
.margin.west { grid-area: west }
.margin.east { grid-area: east }
.margin span { position: absolute; white-space: nowrap }
.margin small { color: inherit; font-size: 0.8em; font-weight: 400 }
.eastings span { top: 50%; translate: -50% -50% }
.northings span { left: 50%; translate: -50% 50% }

/* Something placed has no size, so what's in it is laid out from the exact point. */
.placed { position: absolute; width: 0; height: 0; pointer-events: none }
.placed > * { position: absolute; white-space: nowrap }

.place-name {
  translate: -50% -50%;
  font: italic clamp(0.6rem, 2cqw, 0.95rem) / 1.05 Georgia, "Liberation Serif", serif;
  text-align: center;
  text-shadow: 0 0 3px var(--paper), 0 0 3px var(--paper);
}

.place-name.is-tarn { color: #14608f; text-shadow: none }
.place-name.is-wood { color: #2c5a22 }
.place-name.is-summit { translate: -50% -0.45em; font-style: normal }
.place-name.is-summit::before { content: "▲"; display: block; font-size: 0.7em; line-height: 1.3 }
.place-name small { display: block; color: inherit; font-size: 0.8em }

#map { cursor: grab; touch-action: none; outline: none }
#map.takes-pin { cursor: crosshair }
.window:has(#map:focus-visible) { outline: 3px solid var(--primary) }

.legend {
  grid-area: legend;
  display: flex;
  align-items: center;
  gap: 1.2rem;
  height: 2.5rem;
  padding: 0 0.4rem 0 0.8rem;
  border-top: 1px solid #e2dcc8;
  color: #5d564a;
  font-size: 0.9rem;
  color-scheme: light;
  container-type: inline-size;
}

.legend > span { display: flex; align-items: center; gap: 0.25rem }
.legend > :last-child { position: static; margin-inline-start: auto }

@container (max-width: 15rem) {
  .legend > :first-child { display: none }
}

/* Where the map has to be small, it's numbered on two sides only. */
@media (max-width: 30rem), (max-height: 30rem), (max-width: 52rem) and (max-height: 52rem) {
  .map {
    --margin: 1.9rem;

    grid-template-rows: 0.7rem auto var(--margin) auto;
    grid-template-columns: var(--margin) 1fr 0.7rem;
  }

  .margin { font-size: 0.8rem }
  .margin:is(.north, .east) { display: none }
  .legend { gap: 0.5rem; padding-left: 0.5rem; font-size: 0.8rem; line-height: 1.1 }
}
