.hall { display: grid; grid-template-columns: repeat(auto-fill, minmax(3.6rem, 1fr)); gap: 0.4rem }

.tile {
  display: grid; place-content: center; aspect-ratio: 1; border: 1.5px solid var(--border);
  border-radius: 0.4rem; color: inherit; line-height: 1.15; text-align: center; text-decoration: none;
}
.tile b { font-size: 1.2rem }
.tile small { color: inherit; font-size: 0.75rem }
.tile:hover { border-color: var(--foreground) }

.legend { --gap: 0.4rem 1rem }
.legend small { display: inline-flex; align-items: center; gap: 0.35rem }
.swatch { width: 0.9rem; height: 0.9rem; border: 1.5px solid var(--border); border-radius: 0.2rem }

.begun { border-color: #e0a82e; background: color-mix(in srgb, #e0a82e 20%, var(--background)) }
.enough { border-color: var(--primary); background: color-mix(in srgb, var(--primary) 16%, var(--background)) }
.complete { border-color: var(--primary); background: var(--primary); color: var(--primary-foreground) }
