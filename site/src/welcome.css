main {
  display: flex;
  flex-wrap: wrap;
  gap: 2rem 4rem;
  align-items: center;
  max-width: 64rem;
  min-height: calc(100dvh - 190px);
  margin-inline: auto;
  padding: 2.5rem 1.25rem 1rem;
}
.pitch { flex: 1 1 24rem; display: grid; gap: 1.25rem }
h1 { font-size: clamp(2.2rem, 5vw, 3.4rem); line-height: 1.05; color: var(--primary-text) }
.lead { font-size: 1.15rem; color: var(--muted-foreground) }
ul { display: grid; gap: .75rem; padding: 0; list-style: none }
li { display: flex; gap: .75rem; align-items: baseline }
li :global(svg) { flex: none; color: var(--primary-text); translate: 0 .15em }

.riverbank { display: block; width: 100%; height: 190px }
.hill { fill: light-dark(#dde8d3, #1d2b22) }
.wall { fill: light-dark(#dcc79b, #6b5f45) }
.roof { fill: light-dark(#7d6553, #3f342c) }
.door { fill: light-dark(#1c5d7a, #12303f) }
.window { fill: light-dark(#fffaf0, #f5cf7a) }
.far-water { fill: light-dark(#8fbfd2, #1f4a5e) }
.water { fill: light-dark(#3f86a5, #17394a) }
