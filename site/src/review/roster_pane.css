aside { display: flex; flex: 0 0 18.5rem; flex-direction: column; min-height: 0; border-inline-start: 1px solid var(--border); background: var(--card) }

.tally { display: grid; gap: .55rem; padding: .8rem 1rem; border-bottom: 1px solid var(--border) }
.tally h2 { margin: 0; font-size: 1.1rem; font-weight: 400 }
.tally b { color: var(--missing); font-size: 2.3rem; line-height: 1 }
.tally.done b { color: var(--covered) }
.segmented { display: flex; width: 100% }
.segmented button { flex: 1 1 auto; padding-inline: .4rem }

progress { width: 100%; height: .5rem; border: 0; border-radius: 1rem; overflow: hidden; background: color-mix(in srgb, var(--missing) 25%, transparent); appearance: none }
progress::-webkit-progress-bar { height: .5rem; background: none }
progress::-webkit-progress-value { height: .5rem; background: var(--covered); transition: width .4s }
progress::-moz-progress-bar { background: var(--covered) }

.classes { flex: 1; padding-bottom: .75rem; overflow-y: auto }
h3 { position: sticky; top: 0; margin: 0; padding: .55rem 1rem .2rem; background: var(--card); color: var(--muted-foreground); font-size: .72rem; letter-spacing: .06em; text-transform: uppercase }
ul { margin: 0; padding: 0; list-style: none }
li { margin: 0 }

.student { display: flex; gap: .5rem; align-items: center; width: 100%; min-height: 1.5rem; padding: 0 1rem; border-radius: 0; font-size: .875rem; text-align: start }
.student::before { content: ""; flex: none; width: .6rem; height: .6rem; border: 1.5px solid var(--covered); border-radius: 50%; background: var(--covered) }
.student.once::before { background: linear-gradient(90deg, var(--covered) 50%, transparent 50%) }
.student.missing::before { border-color: var(--missing); background: none }
.student:hover { background: var(--muted) }
.student.in-photo { background: var(--cursor); font-weight: 650 }
.student[aria-pressed=true] { box-shadow: inset 0 0 0 2px var(--primary) }
.name { flex: 1 }
small { color: var(--muted-foreground); font-weight: 400 }
.to-confirm { color: var(--primary-text); font-weight: 600 }
.no-offers { color: var(--missing); font-weight: 600 }

@media (max-width: 56rem) {
  aside { flex: none; border-block-start: 1px solid var(--border); border-inline-start: 0 }
  .student { min-height: 2.25rem }
}
