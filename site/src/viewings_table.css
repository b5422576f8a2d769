.viewing-readings { display: grid; gap: .4rem; margin: .2rem 0 }
.viewing-readings dt { font-size: .875rem }
.viewing-readings dd { margin: 0; overflow-wrap: anywhere }
.viewing-readings dd + dd { margin-top: .25rem }

/* On a phone, where each row is a card, they take its whole width and need no other label. */
:global(td):has(.viewing-readings) { flex-basis: 100% }
:global(td):has(.viewing-readings)::before { content: none }
