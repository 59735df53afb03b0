/* The romer is purple, which nothing that's printed on the map is. */
.map { --romer: #5b1a8f }

.romer rect { fill: #f6edff; fill-opacity: 0.35; stroke: var(--romer); stroke-opacity: 0.3 }
.romer :is(path, line) { fill: none; stroke: var(--romer); stroke-width: 1.2 }

.romer-numbers { position: absolute; aspect-ratio: 1; container-type: inline-size; pointer-events: none }

.romer-numbers span {
  position: absolute;
  color: var(--romer);
  font: 700 clamp(0.6rem, 6cqw, 1rem) / 1 var(--font-sans);
  text-shadow: 0 0 2px #fff, 0 0 2px #fff, 0 0 3px #fff;
}

.romer-numbers .west { bottom: calc(100% + 2px); translate: 50% }
.romer-numbers .south { left: calc(100% + 3px); translate: 0 -50% }
.romer-numbers .zero { bottom: calc(100% + 2px); left: calc(100% + 6px) }

/* From far off, there's only room for 2, 4, 6 and 8. */
@container (max-width: 6.5rem) {
  .romer-numbers .minor { display: none }
}

/* The look's buttons have no border of their own to colour. */
.legend .romer-button { margin-inline-start: auto; border: 1px solid var(--romer); background: #f0e4fb; color: var(--romer) }
.legend .romer-button[aria-pressed="true"] { background: var(--romer); color: #fff }
.legend .romer-button + :last-child { margin-inline-start: 0 }

@container (max-width: 23rem) {
  .legend:has(.romer-button) > :first-child { display: none }
}

@container (max-width: 17rem) {
  .legend:has(.romer-button) > span { display: none }
}
