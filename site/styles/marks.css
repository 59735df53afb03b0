.overlay { pointer-events: none }

.square { stroke-width: 2.5; fill-opacity: 0.18 }
.square.chosen { fill: #ff7a1a; stroke: #d95400 }

.pin svg {
  width: 26px;
  height: 37px;
  max-width: none;
  translate: -50% -97%;
  filter: drop-shadow(1px 2px 2px rgb(0 0 0 / 0.4));
}

.pin path { fill: #ff6a00; stroke: #fff; stroke-width: 1.5 }
.pin circle { fill: #fff }
