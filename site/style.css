@import "stet/look";

@palette { color: #27497a; gray: warm }

/* One color always means a student who is missing, and another one who is in the book. */
:root {
  --font-heading: "Iowan Old Style", "Palatino Linotype", Palatino, Georgia, serif;
  --missing: light-dark(#b23c0b, #ffa172);
  --missing-tint: light-dark(#fdeee3, #3d2315);
  --covered: light-dark(#1f6b4f, #74d3ab);
  --covered-tint: light-dark(#e3f3ea, #163227);
  --cursor: light-dark(#e9f0fa, #1d2a3d);
}

h2 { font-family: var(--font-heading) }
.shell > header { padding-inline: 1rem }

.flow.narrow > form.card { max-width: none }
.pair { display: grid; grid-template-columns: repeat(auto-fit, minmax(11rem, 1fr)); gap: 1rem }
.apart { margin-inline-end: auto }
.chips { display: flex; flex-wrap: wrap; gap: .25rem; margin: 0; padding: 0; list-style: none }
.chip { padding: .05rem .5rem; border: 1px solid transparent; border-radius: 1rem; background: var(--muted); font-size: .85rem }
.chip.missing { border-color: currentColor; background: var(--missing-tint); color: var(--missing); font-weight: 550 }
.chip.unconfirmed { border: 1px dashed color-mix(in srgb, currentColor 55%, transparent); background: none; font-weight: 400 }
.chip.unconfirmed:not(.missing) { color: var(--muted-foreground) }
.chip.outsider { background: none; color: var(--muted-foreground); text-decoration: line-through }
.count { padding-inline: .35rem; border-radius: .3rem; background: var(--covered-tint); color: var(--covered); font-size: .75rem; font-weight: 600; white-space: nowrap }
.count.missing { background: var(--missing-tint); color: var(--missing) }

kbd.key { display: inline-block; min-width: 1.15rem; margin-inline: .08rem; padding: 0 .2rem; border: 1px solid color-mix(in srgb, currentColor 35%, transparent); border-radius: .25rem; background: none; box-shadow: none; color: inherit; font: 600 .7rem/1.05rem var(--font-sans); text-align: center }
@media (max-width: 56rem) { kbd.key { display: none } }

dialog.picker { width: 28rem; margin-top: 12dvh }
dialog.picker.swaps { width: 36rem; margin-top: 8dvh }
dialog.picker.swaps [role=listbox] { max-height: 56dvh }
dialog.picker.swaps [role=option] { min-height: auto }
dialog.picker[open] { display: grid; gap: .75rem }
dialog.picker > * { margin: 0 }
dialog.picker [role=listbox] { max-height: 20rem; overflow-y: auto }

dialog.keys-help { width: 46rem; max-width: calc(100vw - 2rem) }
dialog.keys-help[open] { display: grid; gap: .75rem }
dialog.keys-help > * { margin-block: 0 }
dialog.keys-help dl { display: block; columns: 18rem; column-gap: 2.5rem }
dialog.keys-help dl > * { break-inside: avoid }

.sign-in { width: 100%; max-width: 24rem; margin-inline: auto }
.signed-out { visibility: hidden }
.sign-in-again { width: 26rem; border: 0; background: none; box-shadow: none }
.sign-in-again[open] { display: grid; gap: 1rem }
.sign-in-again > .row { order: -1 }
.sign-in-again::backdrop { background: var(--background) }
