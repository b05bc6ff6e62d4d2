@import "stet/look";

/* The blue of a first-prize ribbon. */
@palette { color: #2451c6 }

:root {
  --radius: 0.6rem;
  --grid-line: color-mix(in srgb, var(--primary) 7%, transparent);
  --graph-paper:
    linear-gradient(var(--grid-line) 1px, transparent 1px) 0 0 / 1.25rem 1.25rem,
    linear-gradient(90deg, var(--grid-line) 1px, transparent 1px) 0 0 / 1.25rem 1.25rem;
}

/* On a tablet, the bar has no room for the links' icons or the user's name. */
.brand { white-space: nowrap }
@media (48rem <= width < 68rem) {
  .shell > header nav svg, .account-menu .wide-only { display: none }
}

main.medium { max-width: 50rem }
.back-link { display: inline-flex; align-items: center; gap: 0.35rem; width: fit-content; text-decoration: none }
.banner {
  padding: clamp(1rem, 3vw, 1.75rem); border: 1px solid var(--border); border-radius: calc(var(--radius) * 1.5);
  background: var(--graph-paper), color-mix(in srgb, var(--primary) 3%, var(--background));
}
.banner h1 { font-size: clamp(1.4rem, 4vw, 1.9rem) }
@media print { .screen-only, .account-menu, .back-link { display: none } }
.note { white-space: pre-line }
input.short { max-width: 7rem }
.wide-dialog { width: 42rem }
.pasted { max-height: 40vh; white-space: pre }
.first-project .wrap { min-width: 0 }
.fields { --column-width: 11rem; --gap: 1rem }
.badges, .small-gap { --gap: 0.35rem }
.tally { display: inline-flex; align-items: center; gap: 0.6rem; white-space: nowrap; font-variant-numeric: tabular-nums }
.tally progress { width: 5.5rem }

/* A title with a picture or a number before it, and a line of small print under it. */
.titled { display: flex; align-items: center; gap: 0.75rem; min-width: 0 }
.titled > div { min-width: 0; overflow-wrap: anywhere }
.titled a { color: inherit; text-decoration: none }
.titled a:hover { text-decoration: underline }
.titled strong { font-weight: 600 }
.titled small { display: block; color: var(--muted-foreground); font-weight: 400 }

/* A project's number, drawn like a tile of the periodic table. */
.table-number {
  display: inline-grid; place-items: center; flex: none; min-width: 2.3em; height: 2.3em;
  border: 1.5px solid color-mix(in srgb, var(--primary) 45%, transparent); border-radius: 0.3em;
  background: color-mix(in srgb, var(--primary) 8%, var(--background)); color: var(--primary-text);
  font-weight: 700; font-variant-numeric: tabular-nums;
}
.project-heading { flex: 1 1 18rem; gap: 1rem }
.project-heading .table-number { font-size: 1.5rem }
.send-judge > div { flex: 1 1 14rem }

/* Signing in */
.welcome {
  display: flex; flex-wrap: wrap; gap: 2rem 5rem; place-content: center; align-items: center;
  min-height: 100dvh; padding: 1.5rem; background: var(--graph-paper);
}
.welcome > :first-child { max-width: 27rem }
.welcome h1 { font-size: clamp(1.8rem, 5vw, 2.5rem) }
.welcome .card { margin: 0; background: var(--card) }
.emblem { width: 3.5rem; height: 3.5rem; color: var(--primary-text) }
.lead { font-size: 1.3rem }
.sign-in { width: 100%; max-width: 24rem; margin-inline: auto }
.signed-out { visibility: hidden }
.sign-in-again { width: 26rem; border: 0; background: none; box-shadow: none }
.sign-in-again[open] { display: grid; gap: 1rem }
.sign-in-again > .row { order: -1 }
.sign-in-again::backdrop { background: var(--background) }
fieldset[name=code] { display: contents }
