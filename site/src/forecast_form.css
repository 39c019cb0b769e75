.forecast { max-width: none }
.forecast-fields { display: grid; gap: 1rem; align-items: start }

@media (min-width: 56rem) { .forecast-fields { grid-template-columns: 12rem 15rem 1fr } }
.forecast footer { align-items: center }
.forecast footer small { margin-inline-end: auto }
