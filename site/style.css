@import "stet/look";

@palette { color: #27497a; gray: warm }

/* One color always means a student who is missing, and another one who is in the book. */
:root {
  --font-heading: "Iowan Old Style", "Palatino Linotype", Palatino, Georgia, serif;
  --missing: light-dark(#b23c0b, #ffa172);
  --missing-tint: light-dark(#fdeee3, #3d2315);
  --covered: light-dark(#1f6b4f, #74d3ab);
  --covered-tint: light-dark(#e3f3ea, #163227);
  --paper: light-dark(#faf7f1, #171513);
}

body { background: var(--paper) }

.pair { display: grid; grid-template-columns: repeat(auto-fit, minmax(11rem, 1fr)); gap: 1rem }
.apart { margin-inline-end: auto }
.chips { display: flex; flex-wrap: wrap; gap: .25rem; margin: 0; padding: 0; list-style: none }
.chip { padding: .05rem .5rem; border: 1px solid transparent; border-radius: 1rem; background: var(--muted); font-size: .85rem }

.sign-in { width: 100%; max-width: 24rem; margin-inline: auto }
.signed-out { visibility: hidden }
.sign-in-again { width: 26rem; border: 0; background: none; box-shadow: none }
.sign-in-again[open] { display: grid; gap: 1rem }
.sign-in-again > .row { order: -1 }
.sign-in-again::backdrop { background: var(--background) }
