.contacts li { flex-wrap: wrap; align-items: center; row-gap: 0 }
.contacts li > div { flex: 1 1 6rem }

/* A number is tall enough for a thumb. */
.contacts :global(.phone) { padding-block: .75rem; font-weight: 600 }
