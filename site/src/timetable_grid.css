.summary { --gap: 0.25rem 1rem }

/* The times and the judges' names stay in view while the rest scrolls. */
@media screen { .timetable { max-height: 80vh } }
.timetable { margin-inline: 0; padding-inline: 0 }
.timetable :global(:is(th, td):not(:first-child)) { padding: 0.25rem 0.125rem; text-align: center }
.timetable :global(td:has(.pause)) { background: var(--muted) }

.name { white-space: normal; overflow-wrap: anywhere }
.stops { display: flex; flex-wrap: wrap; justify-content: center; gap: 0.25rem }
.stop {
  display: inline-flex; align-items: center; justify-content: center; gap: 0.1rem;
  min-width: 2.75rem; height: 1.75rem; min-height: 0; padding: 0; border-radius: 0.3rem;
  border: 1.5px solid color-mix(in srgb, var(--primary) 45%, transparent);
  background: color-mix(in srgb, var(--primary) 8%, var(--background)); color: var(--primary-text);
  font-size: 0.8125rem; font-weight: 600; font-variant-numeric: tabular-nums;
}
button.stop:hover { border-color: var(--primary) }
.stop :global(svg) { flex: none; width: 0.75rem; height: 0.75rem }
.untimed { border: 1.5px dashed #e0a82e; background: color-mix(in srgb, #e0a82e 12%, var(--background)); color: inherit }
.scored { border-color: transparent; background: var(--muted); color: var(--muted-foreground) }
