form { max-width: none }
.draft:not([hidden]) { display: contents }
.mark-field { display: grid; gap: 0.4rem; min-width: 0; margin-bottom: 0.5rem }
legend { margin: 0; padding: 0; font-size: 1.05rem; font-weight: 600 }

/* Each radio button is invisible, and covers the tile that stands for it. */
.scale { display: grid; grid-template-columns: repeat(10, 1fr); gap: 0.35rem }
.scale label { position: relative; display: block; margin: 0; padding: 0 }
.scale input { position: absolute; inset: 0; width: 100%; height: 100%; margin: 0; opacity: 0; cursor: pointer }
.scale input:disabled { cursor: default }
.scale span {
  display: grid; place-items: center; height: 2.75rem; border: 1px solid var(--input);
  border-radius: var(--radius); font-size: 1rem; font-weight: 600;
}
.scale label:has(~ label :checked) span { background: color-mix(in srgb, var(--primary) 12%, transparent) }
.scale :enabled:hover + span { border-color: var(--primary) }
.scale :checked + span { border-color: var(--primary); background: var(--primary); color: var(--primary-foreground) }
.scale :focus-visible + span { outline: 2px solid var(--ring); outline-offset: 2px }
.scale :global(.field-error) { grid-column: 1 / -1; order: 1 }

.total-bar {
  position: sticky; bottom: 0; padding-block: 0.75rem;
  border-top: 1px solid var(--border); background: var(--background);
}
output { color: var(--muted-foreground); font-variant-numeric: tabular-nums }
output b { color: var(--foreground); font-size: 1.6rem }

@media (width < 34rem) {
  .scale { grid-template-columns: repeat(5, 1fr) }
}
