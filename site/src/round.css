.visit-list { --gap: 0.75rem }
ul { display: grid; gap: 0.5rem; margin: 0; padding: 0; list-style: none }

a {
  padding: 0.75rem; border: 1px solid var(--border); border-radius: var(--radius);
  background: var(--card); color: inherit; text-decoration: none;
}
a:hover { border-color: var(--primary) }
a > div { flex: 1 }

.total { color: var(--muted-foreground); white-space: nowrap; font-variant-numeric: tabular-nums }
.total b { color: var(--foreground); font-size: 1.2rem }
.time { white-space: nowrap; font-variant-numeric: tabular-nums }
b.time { font-size: 1.2rem }
