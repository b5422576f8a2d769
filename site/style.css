@import "stet/look";

/* The build works out the page's colors, for light and dark, from this river blue. */
@palette { color: #1c5d7a; gray: warm }

/* The text is on the large side, since it's read outdoors, at night and in a hurry. */
:root {
  --font-size: 16px;
  --font-heading: "Iowan Old Style", "Palatino Linotype", Palatino, Charter, Georgia, serif;
}

/* The frame */
.brand { font-family: var(--font-heading); color: var(--primary-text) }
.account { flex-wrap: nowrap; color: inherit; text-decoration: none }
.attention { display: flex; flex-wrap: wrap; gap: .25rem .75rem; align-items: center; max-width: none }
.attention > span { flex: 1 1 14rem }
.attention > a { margin-inline-start: auto; color: inherit; font-weight: 600 }
.attention + header { margin-top: 1.5rem }

/* Layout and small parts */
.side-by-side { display: flex; flex-wrap: wrap; gap: 1rem }
.side-by-side > * { flex: 1 1 20rem; max-width: none; align-content: start }
.pair { display: grid; grid-template-columns: 1fr 1fr; gap: 1rem }
.phone { font-weight: 400; white-space: nowrap }
.code { font-family: ui-monospace, monospace; letter-spacing: .15em }

/* A dialog may name a long address, and be answered with wet hands. */
dialog { overflow-wrap: anywhere }
dialog button { min-height: 2.75rem }

/* The readings stay a table on a phone, so they're packed in tightly there. */
.struck { text-decoration: line-through; color: var(--muted-foreground) }
.readings .wrap { min-width: 0 }
@media (max-width: 40rem) {
  .readings :is(th, td) { padding-inline: 0 .6rem; font-size: .9rem }
}

/* A home's card has an edge in the color of its danger. */
.home {
  --gap: .75rem;
  display: flex;
  flex-direction: column;
  overflow-wrap: anywhere;
  border-inline-start: 5px solid var(--success);
}
.home[data-danger=threatened] { border-inline-start-color: var(--destructive) }
.home[data-danger=easing] { border-inline-start-color: var(--warning) }
.home h2 { font: 700 1.4rem / 1.2 var(--font-heading) }
.home :is(h2, h3, p) { margin: 0 }
.home .progress { flex: 1; padding-top: .75rem; border-top: 1px solid var(--border) }
.home-form { max-width: 40rem }
.facts { display: flex; flex-wrap: wrap; gap: 1rem 3rem; margin-block: .25rem }
.facts dt { font-size: .875rem; color: var(--muted-foreground) }
.facts dd { margin: 0; font-weight: 600 }

/* Call-outs */
.cards { display: grid; grid-template-columns: repeat(auto-fill, minmax(min(100%, 21rem), 1fr)); gap: 1rem }
.cards:empty { display: none }
.directions { white-space: pre-line }
.margin { flex: none; text-align: end }

/* Signing in */
.sign-in { width: 100%; max-width: 24rem; margin-inline: auto }
.signed-out { visibility: hidden }
.sign-in-again { width: 26rem; border: 0; background: none; box-shadow: none }
.sign-in-again[open] { display: grid; gap: 1rem }
.sign-in-again > .row { order: -1 }
.sign-in-again::backdrop { background: var(--background) }
fieldset[name=code] { display: contents }
