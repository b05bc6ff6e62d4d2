.category { width: auto }
.reopened { display: block; overflow-wrap: anywhere; break-inside: auto }
.reopened ol { margin-block: 0.4rem 0 }

.podium {
  display: grid; grid-template-columns: repeat(auto-fit, minmax(13rem, 1fr)); gap: 1rem;
  padding: 0; list-style: none;
}
.podium li {
  --gap: 0.4rem;
  margin: 0; padding: 1.1rem 1.25rem; align-content: start; overflow-wrap: anywhere;
  border: 1px solid color-mix(in srgb, var(--ribbon) 35%, transparent); border-radius: calc(var(--radius) * 1.5);
  background: color-mix(in srgb, var(--ribbon) 6%, var(--background));
}
.podium a { color: inherit; font-size: 1.1rem; font-weight: 600; text-decoration: none }
.podium a:hover { text-decoration: underline }
.podium b { font-size: 1.4rem }
.podium .badge { width: fit-content; white-space: normal }

/* These are the usual colors of a fair's ribbons. */
.place-1 { --ribbon: light-dark(#2451c6, #8fb0ff) }
.place-2 { --ribbon: light-dark(#c02a3c, #ff9aa5) }
.place-3 { --ribbon: light-dark(#946400, #f2c85b) }
.ribbon { display: inline-flex; align-items: center; gap: 0.3rem; color: var(--ribbon); font-size: 1.4rem; font-weight: 700 }
.ribbon :global(svg) { width: 1.75rem; height: 1.75rem }
