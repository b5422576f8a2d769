.chart { --water: light-dark(#1f77a3, #6db9dc); padding: .75rem 1.25rem 1.75rem 2.75rem; font-size: .8rem }
.chart > svg { display: block; width: 100%; height: 19rem; overflow: visible }
svg svg { overflow: visible }

/* This leaves room for the dates below the hours, even for one at the very end of the axis. */
.chart.with-hours { padding-right: 1.5rem; padding-bottom: 2.75rem }

text { fill: var(--muted-foreground) }
.grid { stroke: var(--border) }
.grid.hour { stroke-dasharray: 2 4 }
.level-tick { text-anchor: end; dominant-baseline: central }
.hour-tick, .time-tick, .nothing { text-anchor: middle }
.with-hours .time-tick { translate: 0 1rem }
.nothing { font-size: 1rem }

.home-level { stroke: var(--muted-foreground); stroke-dasharray: 5 4 }
.home-level.threatened { stroke: var(--destructive); stroke-width: 1.5 }
.home-label {
  display: flex;
  margin-left: 6px;
  line-height: 20px;
  white-space: pre;
  text-shadow: 0 0 2px var(--background), 0 0 2px var(--background), 0 0 2px var(--background);
}
.home-label .address { overflow: hidden; text-overflow: ellipsis }
.home-label.threatened { color: var(--destructive); font-weight: 600 }

polygon { fill: var(--water); opacity: .2 }
polyline {
  fill: none;
  stroke: var(--water);
  stroke-width: 2.5;
  stroke-linejoin: round;
  vector-effect: non-scaling-stroke;
}

/* The unseen edge makes a dot easier to point at. */
circle { fill: var(--water); stroke: transparent; stroke-width: 14 }

@media (max-width: 40rem) {
  .chart { padding-inline: 2.25rem .5rem; font-size: .7rem }
  .chart > svg { height: 15rem }
  .minor { display: none }
}
