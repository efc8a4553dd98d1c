.desk { display: flex; height: calc(100dvh - var(--look-bars)); outline: 0 }
.workbench { display: flex; flex: 1; flex-direction: column; gap: .6rem; min-width: 0; padding: .6rem 1rem 1rem }
.toolbar { display: flex; flex-wrap: wrap; gap: .5rem; align-items: center }
.toolbar :global([role=tablist]) { margin-inline-end: auto; border: 0 }
.offers { display: flex; flex: 1; flex-direction: column; min-height: 9rem; margin: 0; padding: 0 }

@media (max-width: 56rem) {
  .desk { flex-direction: column; height: auto }
  .offers { flex: none; max-height: 40dvh }
  .toolbar > :global(:last-child) { flex: 1 1 12rem; max-width: none }
  .workbench { padding-inline: .6rem }
}
