.heading { align-items: start }
.heading > .stack { --gap: 0.5rem; flex: 1 1 24rem; min-width: 0; overflow-wrap: anywhere }
.details { max-width: 46rem; white-space: pre-line }
.with-aside { margin-top: 2rem }
aside { position: sticky; top: 5rem }

/* On a phone, the form comes before the long list. */
@media (width < 60rem) { .with-aside { margin-top: 2rem }
aside { position: static; order: -1 } }
