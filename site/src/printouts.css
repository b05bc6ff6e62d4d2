article :is(h2, p, ul) { margin: 0 }
.sheet { overflow-wrap: anywhere }

/* Thirty visits fit on one page. */
.sheet li { align-items: center; min-height: 0; padding-block: 0.1rem; break-inside: avoid }
.sheet .table-number { min-width: 3em; height: 1.5em }
.time { flex: none; width: 5.5rem; font-variant-numeric: tabular-nums }
.title { flex: 1 }

/* The dashes are where to cut. */
.slips { display: grid; grid-template-columns: repeat(auto-fill, minmax(17rem, 1fr)) }
.slip { --gap: 0.6rem; align-content: start; padding: 1rem; border: 1px dashed var(--input); break-inside: avoid }
.times { --gap: 0.1rem 0.75rem; align-items: baseline }
.times b { font-size: 1.2rem }

@media screen { .sheet + .sheet { margin-top: 1.5rem; padding-top: 1.5rem; border-top: 1px dashed var(--input) } }
@media print { .sheet + .sheet { break-before: page } }
