.picks { display: flex; flex-wrap: wrap; gap: .25rem .5rem; align-items: center; padding: .3rem .5rem .3rem .9rem; border-radius: var(--radius); background: var(--cursor); font-size: .875rem }
.picks span { margin-inline-end: auto }
.alert { margin: 0; padding-block: .3rem }
