.reports { display: grid; gap: .5rem; margin: 0; padding: 0; list-style: none }
.reports li { display: flex; gap: .6rem; overflow-wrap: anywhere }
.reports li > :global(svg) { flex: none; margin-top: .15rem }
.reports p { margin: 0 }
.take-back { flex: none; align-self: center; min-height: 2.75rem; margin-inline-start: auto }
summary { padding-block: .65rem }
.report-buttons { display: flex; flex-wrap: wrap; gap: .5rem }
.report-buttons button { flex: 1 1 auto; min-height: 2.75rem; padding-inline: .5rem }
