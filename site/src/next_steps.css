.steps { display: grid; gap: 0.5rem; padding: 0; list-style: none }
.steps:not(:has(li)) { display: none }

li {
  display: flex; flex-wrap: wrap; align-items: center; gap: 0.5rem 1rem; margin: 0; padding: 0.75rem 1rem;
  border: 1px solid color-mix(in srgb, #e0a82e 45%, transparent); border-radius: var(--radius);
  background: color-mix(in srgb, #e0a82e 9%, var(--background));
}
li :global(:is(button, .button)) { border: 1px solid var(--input); background: var(--background) }
li > div { flex: 1 1 16rem }
