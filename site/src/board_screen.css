.board { display: grid; gap: .75rem; padding: 0; list-style: none }
.board:empty { display: none }

.sailing {
  position: relative; display: grid; align-items: center; gap: 0 1.25rem; margin: 0;
  grid-template: "departs route line need" / 8.5rem minmax(0, 1fr) 14rem 6rem;
  padding-inline-end: 1.25rem; overflow: hidden;
  background: var(--card); border: 1px solid var(--border); border-radius: var(--radius);
}
.sailing:hover, .sailing:focus-within { border-color: var(--primary) }
.sailing :is(p, h3) { margin: 0 }
.sailing :global(small) { display: block; color: var(--muted-foreground) }

.departs { grid-area: departs; align-self: stretch; display: grid; place-content: center; padding: 1.25rem .25rem; text-align: center; background: var(--navy) }
.departs strong { font-size: 1.4rem; white-space: nowrap; color: var(--lane-yellow); font-variant-numeric: tabular-nums }
.sailing .departs small { color: #c9d8e6 }
.closed .departs { background: #4a5866 }
.closed .departs strong { color: #fff }

.route { grid-area: route }
.route h3 { font-size: 1.15rem; overflow-wrap: anywhere }

/* The link covers its whole card. */
.route a { color: inherit; text-decoration: none }
.route a::after { content: ""; position: absolute; inset: 0 }

.line { grid-area: line; display: grid; justify-items: start; gap: .2rem; padding-block: .5rem }
.need { grid-area: need; text-align: end }
.need strong { font-size: 1.4rem; white-space: nowrap }

@media (width < 50rem) {
  .sailing { grid-template: "departs route route" "departs line need" / 5.75rem minmax(0, 1fr) auto; gap: 0 .75rem; padding-inline-end: .75rem }
  .departs strong, .need strong { font-size: 1.1rem }
  .route { padding-top: .75rem }
}
