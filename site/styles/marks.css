.overlay { pointer-events: none }

.square { stroke-width: 2.5; fill-opacity: 0.18 }
.square.chosen { fill: #ff7a1a; stroke: #d95400 }

/* Labels are kept off the pin by `pin_extent`, in src/map/drawing.stet, which is this size. */
.pin svg {
  width: 26px;
  height: 37px;
  max-width: none;
  translate: -50% -97%;
  filter: drop-shadow(1px 2px 2px rgb(0 0 0 / 0.4));
}

.pin path { fill: #ff6a00; stroke: #fff; stroke-width: 1.5 }
.pin circle { fill: #fff }

/* Labels are kept off the cross and the dot by `mark_reach`, in src/map/drawing.stet. Neither may be
   more than twice that across. */
.casualty svg { width: clamp(11px, 2.4cqw, 17px); max-width: none; translate: -50% -50% }
.casualty circle { fill: #fff; stroke: #c8102e; stroke-width: 1.5 }
.casualty path { stroke: #c8102e; stroke-width: 3.5 }

/* The ripple draws the eye, so that the cross can be small enough to place exactly. */
.casualty::before {
  content: "";
  position: absolute;
  inset: -26px;
  border: 2px solid #c8102e;
  border-radius: 50%;
  opacity: 0.6;
}

@media (prefers-reduced-motion: no-preference) {
  .casualty::before { animation: ripple 1.8s ease-out infinite }
}

@keyframes ripple { from { scale: 0.3; opacity: 1 } to { scale: 1.2; opacity: 0 } }

.square.is-right { fill: #12a35a; stroke: #0b7a42 }
.square.is-wrong { fill: #e0203c; stroke: #c8102e }
.square.is-between { fill: #f5b400; stroke: #b07d00; stroke-dasharray: 5 4 }

.bearing { stroke: #0b7a42; stroke-width: 3; stroke-opacity: 0.75 }

/* `mark_reach` has to cover this too. */
.corner i {
  width: 11px;
  height: 11px;
  translate: -50% -50%;
  border: 2px solid #fff;
  border-radius: 50%;
  background: #0b7a42;
}

.casing { stroke: #fff; stroke-width: 6; stroke-linecap: round; stroke-opacity: 0.85 }
.way-back { stroke: #26221c; stroke-width: 2.5; stroke-dasharray: 8 6 }

.label {
  position: absolute;
  padding: 0.2em 0.55em;
  border-radius: 5px;
  color: #fff;
  font-size: clamp(0.7rem, 2.1cqw, 0.95rem);
  line-height: 1.3;
  white-space: nowrap;
  box-shadow: 0 1px 4px rgb(0 0 0 / 0.35);
  pointer-events: none;
}

.label.left-out { visibility: hidden }
.label:not(.for-slip) b { font-family: var(--font-figures) }
.label.for-team { background: #c8102e }
.label.for-casualty { background: #0b7a42 }
.label.for-slip { background: #26221c; text-align: center }
.label.for-slip b { display: block; color: #ffb27a }

/* The dashes run from the team back to the casualty. */
@media (prefers-reduced-motion: no-preference) {
  .way-back { animation: walk-back 0.7s linear 12 }
}

@keyframes walk-back { to { stroke-dashoffset: -14 } }

/* Night closes in from the edges, but never so far that the lines can't be read. */
.dusk {
  position: absolute;
  inset: 0;
  background: radial-gradient(rgb(40 30 90 / 0.22), rgb(14 16 56 / 0.55));
  pointer-events: none;
  transition: opacity 0.25s linear;
}
