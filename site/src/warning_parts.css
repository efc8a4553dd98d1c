.warning-dialog { width: 30rem; overflow-wrap: anywhere }
.warning-dialog[open] { display: grid; gap: .9rem }
.warning-dialog > :global(*) { margin: 0 }
.warning-dialog > :global(.answers) { display: flex; gap: .5rem; justify-content: end }
.harmless { display: flex; gap: .5rem; align-items: center; padding: .7rem .9rem; border-radius: var(--radius); background: var(--covered-tint); color: var(--covered) }
.losses { padding: .8rem .9rem; border-radius: var(--radius); background: var(--missing-tint) }
.losses strong { color: var(--missing) }
ul { display: grid; grid-template-columns: 1fr 1fr; gap: .25rem 1rem; max-height: 40dvh; margin: .5rem 0 0; padding: 0; overflow-y: auto; list-style: none }
