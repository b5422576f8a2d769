.chart { --water: light-dark(#1f77a3, #6db9dc); padding: .75rem 1.25rem 1.75rem 2.75rem }
.chart > svg { display: block; width: 100%; height: 19rem; overflow: visible }
svg svg { overflow: visible }

text { font-size: .8rem; fill: var(--muted-foreground) }
.grid { stroke: var(--border) }
.level-tick { text-anchor: end; dominant-baseline: central }
.time-tick, .nothing { text-anchor: middle }
.nothing { font-size: 1rem }

.home-level { stroke: var(--muted-foreground); stroke-dasharray: 5 4 }
.home-level.threatened { stroke: var(--destructive); stroke-width: 1.5 }
.home-label { fill: var(--foreground); stroke: var(--background); stroke-width: 3; paint-order: stroke }
.home-label.threatened { fill: var(--destructive); font-weight: 600 }

polygon { fill: var(--water); opacity: .2 }
polyline {
  fill: none;
  stroke: var(--water);
  stroke-width: 2.5;
  stroke-linejoin: round;
  vector-effect: non-scaling-stroke;
}

/* The unseen edge makes a dot easier to point at. */
circle { fill: var(--water); stroke: transparent; stroke-width: 14 }

@media (max-width: 40rem) {
  .chart { padding-inline: 2.25rem .5rem }
  .chart > svg { height: 15rem }
  text { font-size: .7rem }
}
