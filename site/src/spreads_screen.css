.book { display: grid; grid-template-columns: repeat(auto-fill, minmax(min(28rem, 100%), 1fr)); gap: 2rem }
article { display: flex; flex-direction: column; gap: .45rem }
article > header { display: flex; flex-wrap: wrap; gap: 0 .25rem; align-items: center; margin: 0 }
article h2 { flex: 0 1 auto; margin: 0 .5rem 0 0; font-size: 1.25rem; overflow-wrap: anywhere }
article > header p { flex: 1; margin: 0; color: var(--muted-foreground); white-space: nowrap }

/* The gradient is the fold between the two pages. */
.pages {
  display: grid;
  grid-template-columns: 1fr 1fr;
  grid-auto-rows: 1fr;
  gap: .7rem 2.2rem;
  min-height: 15rem;
  margin: 0;
  padding: 1.1rem;
  border: 1px solid var(--border);
  border-radius: .3rem;
  background: linear-gradient(90deg, #0000 44%, #0001 49.5%, #0003 50%, #0001 50.5%, #0000 56%), var(--card);
  box-shadow: 0 2px 0 var(--card), 0 3px 0 var(--border), 0 8px 16px #0001;
  list-style: none;
}
.pages li { display: grid; grid-template-rows: 1fr; min-width: 0; margin: 0 }
.swap { justify-self: end }

.slot { display: flex; flex-direction: column; gap: .25rem; padding: .55rem .65rem; border-radius: .2rem; background: var(--cursor); color: inherit; font-size: .85rem; line-height: 1.3; text-decoration: none; overflow-wrap: anywhere }
.slot:hover { box-shadow: 0 0 0 2px var(--primary) }
.slot.free { align-items: center; justify-content: center; border: 1.5px dashed var(--border); background: none; color: var(--muted-foreground) }
.faces { display: flex; flex-wrap: wrap; gap: 0 .3rem; color: var(--muted-foreground); font-size: .8rem }
.faces > :not(:last-child)::after { content: "," }
.sole { color: var(--foreground) }
.sole::before { content: "★ " / "Only appearance: "; color: var(--missing) }
.sole-key { color: var(--missing) }
.flags { display: flex; flex-wrap: wrap; gap: .25rem; margin-top: auto }

.only-here { display: flex; gap: .35rem; align-items: center; margin: .2rem 0 0; color: var(--muted-foreground); font-size: .85rem }
.only-here :global(svg) { width: .8rem; height: .8rem; fill: currentColor; color: var(--missing) }
