.overlay { pointer-events: none }

.square { stroke-width: 2.5; fill-opacity: 0.18 }
.square.chosen { fill: #ff7a1a; stroke: #d95400 }

.pin svg {
  width: 26px;
  height: 37px;
  max-width: none;
  translate: -50% -97%;
  filter: drop-shadow(1px 2px 2px rgb(0 0 0 / 0.4));
}

.pin path { fill: #ff6a00; stroke: #fff; stroke-width: 1.5 }
.pin circle { fill: #fff }

.casualty svg { width: clamp(11px, 2.4cqw, 17px); max-width: none; translate: -50% -50% }
.casualty circle { fill: #fff; stroke: #c8102e; stroke-width: 1.5 }
.casualty path { stroke: #c8102e; stroke-width: 3.5 }

/* The ripple draws the eye, so that the cross can be small enough to place exactly. */
.casualty::before {
  content: "";
  position: absolute;
  inset: -26px;
  border: 2px solid #c8102e;
  border-radius: 50%;
  opacity: 0.6;
}

@media (prefers-reduced-motion: no-preference) {
  .casualty::before { animation: ripple 1.8s ease-out infinite }
}

@keyframes ripple { from { scale: 0.3; opacity: 1 } to { scale: 1.2; opacity: 0 } }
