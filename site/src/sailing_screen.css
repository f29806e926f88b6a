.banner { margin-bottom: .75rem; display: grid; gap: 1rem; padding: 1.5rem; color: #fff; background: var(--navy); border-radius: calc(var(--radius) * 1.5) }
.banner :is(h1, p) { margin: 0 }
.heading { display: flex; flex-wrap: wrap; align-items: center; justify-content: space-between; gap: .25rem 1rem }
.heading h1 { overflow-wrap: anywhere }
.closing, dt, small { color: #b7cbde }
.facts { display: flex; flex-wrap: wrap; gap: .75rem 3rem; margin: 0 }
dt { font-size: .8rem }
dd { margin: 0; font-size: 1.2rem; font-weight: 600 }
.need { color: var(--lane-yellow) }
.zone { grid-column: 1 / -1; text-align: end; margin-inline-start: auto }
.zone dd { font-size: .9rem; font-weight: 400 }
.note { display: flex; gap: .5rem; align-items: baseline; overflow-wrap: anywhere }
.note :global(svg) { flex: none; translate: 0 .15em }

@media (width < 40rem) {
  .banner { padding: 1rem }
  .facts { display: grid; grid-template-columns: 1fr 1fr; gap: .75rem }
  dd { font-size: 1.05rem }
  .zone { display: flex; align-items: baseline; gap: .3rem; margin: 0 }
}

@media print {
  .banner { padding: 0; background: none }
  .banner, .closing, dt, small, .need { color: #000 }
}
