.wall { display: grid; grid-template-columns: repeat(auto-fit, minmax(17rem, 1fr)); gap: 1rem }
header { display: flex; justify-content: space-between; align-items: baseline; margin-bottom: .6rem }
h2, header p { margin: 0 }
header p { color: var(--muted-foreground) }

.tiles { display: grid; grid-template-columns: repeat(auto-fill, minmax(1.8rem, 1fr)); gap: .25rem }
.tile { display: grid; place-items: center; aspect-ratio: 4 / 5; border: 1.5px solid transparent; border-radius: .25rem; background: var(--covered); color: var(--card); font-size: .7rem; font-weight: 650 }
.tile.once { background: color-mix(in srgb, var(--covered) 22%, var(--card)); color: var(--covered) }
.tile.missing { border: 1.5px dashed var(--missing); background: none; color: var(--missing) }
.dense .tiles { grid-template-columns: repeat(auto-fill, minmax(.55rem, 1fr)); gap: 2px }
.dense .tiles .tile { border-style: solid; border-radius: 2px; font-size: 0 }

.key-line { display: flex; flex-wrap: wrap; gap: .4rem; align-items: center; margin-top: .6rem; color: var(--muted-foreground); font-size: .85rem }
.key-line .tile { width: .85rem }
.key-line .tile:not(:first-child) { margin-inline-start: .8rem }
