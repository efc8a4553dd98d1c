.report { display: flex; flex-wrap: wrap; gap: 1rem 2rem; align-items: start }
.report > div { flex: 1 1 16rem; min-width: 0; overflow-wrap: anywhere }
h2 { margin: 0; font-size: 1.1rem }
ul { max-height: 12rem; margin: .4rem 0 0; padding: 0; overflow-y: auto; list-style: none }
