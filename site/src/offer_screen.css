.public {
  display: grid;
  grid-template-columns: minmax(0, 1fr) minmax(0, 30rem);
  gap: 2rem 4.5rem;
  align-items: center;
  max-width: 68rem;
  min-height: 100dvh;
  margin-inline: auto;
  padding: 2.5rem 1.5rem;
}

.invitation { display: grid; gap: 1.1rem; justify-items: start }
.invitation > * { margin-block: 0 }
.invitation h1 { font-size: clamp(2rem, 4.5vw, 3.3rem); line-height: 1.05 }
.eyebrow { color: var(--missing); font-weight: 650; letter-spacing: .08em; text-transform: uppercase; font-size: .85rem }
.lead { font-size: 1.15rem; color: var(--muted-foreground) }
.staff-link { color: var(--muted-foreground); font-size: .9rem }

.prints { display: flex; margin: .8rem 0 1rem .4rem }
.prints span {
  display: grid;
  place-items: center;
  width: 8.5rem;
  height: 8.5rem;
  border: .5rem solid #fff;
  border-bottom-width: 1.6rem;
  box-shadow: 0 2px 10px #0003;
  background: linear-gradient(160deg, #f6c667, #e58a4e);
  color: #fff;
  rotate: -5deg;
}
.prints span:nth-child(2) { background: linear-gradient(160deg, #86b6d9, #3f6e9e); rotate: 2deg; translate: -.3rem .3rem }
.prints :global(svg) { width: 2.8rem; height: 2.8rem; stroke-width: 1.4 }
.prints .wanted {
  border: 2px dashed var(--missing);
  box-shadow: none;
  background: var(--missing-tint);
  color: var(--missing);
  font: italic 1.1rem var(--font-heading);
  rotate: 6deg;
  margin-inline-start: .5rem;
}

.steps { display: grid; gap: .5rem; padding-inline-start: 1.3rem; list-style: decimal }
.steps li::marker { color: var(--missing); font-weight: 700 }

form.card { padding: 1.75rem; box-shadow: 0 10px 30px #0001 }
h2 { font-size: 1.4rem }
textarea { min-height: 5.5rem }
.chips { margin-top: .5rem }
.too-long { border-color: currentColor; border-radius: .6rem; background: none; color: var(--destructive); overflow-wrap: anywhere }

.receipt { display: flex; flex-wrap: wrap; gap: 1rem; align-items: center; border-color: var(--covered); outline: 0 }
.receipt div { flex: 1 1 12rem; overflow-wrap: anywhere }
.receipt-code { padding: .5rem .9rem; border-radius: var(--radius); background: var(--covered-tint); color: var(--covered); font: 700 1.7rem ui-monospace, monospace }

@media (max-width: 56rem) {
  .public { grid-template-columns: minmax(0, 1fr); max-width: 34rem; padding: 1.5rem 1rem; align-content: start }
  .prints, .steps { display: none }
  form.card { padding: 1.1rem }
}
