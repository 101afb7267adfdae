.coin {
  --rim: #8fa6a8;
  --face: #182d2b;
  --relief: #cddbd9;
  display: block;
  width: 100%;
  height: auto;
  fill: none;
}

.gold { --rim: #a87a24; --face: #f0c868; --relief: #6b4710 }

.edge { fill: var(--rim); stroke: var(--rim); stroke-dasharray: 2.2 2.08; stroke-width: 5 }
.face { fill: var(--face) }
.beads { stroke: var(--rim); stroke-dasharray: 0 2; stroke-linecap: round; stroke-width: 2 }
.milling { stroke: var(--rim); stroke-dasharray: 0.4 1.6; stroke-width: 8 }
.lathe { stroke: var(--rim); stroke-opacity: 0.22; stroke-width: 0.6 }
.axis { stroke: var(--rim); stroke-opacity: 0.7; stroke-width: 0.6 }
.gold .lathe { stroke-opacity: 0.5 }
.petals, .hub { fill: var(--relief) }
.sheen { fill: #fff; opacity: 0.07 }
.gold .sheen { opacity: 0.22 }
.carrying { fill: var(--copper) }

text {
  dominant-baseline: central;
  fill: var(--relief);
  font: 700 16px var(--font-digits);
  text-anchor: middle;
}
