.board { display: grid; gap: .75rem; padding: 0; list-style: none }
.sailing {
  position: relative; display: grid; grid-template-columns: 8.5rem 1fr 6rem; align-items: center;
  gap: 1.25rem; padding-inline-end: 1.25rem; overflow: hidden;
  background: var(--card); border: 1px solid var(--border); border-radius: var(--radius);
}
.sailing small { display: block; color: var(--muted-foreground) }
.sailing h3 { font-size: 1.15rem; overflow-wrap: anywhere }
.departs { align-self: stretch; display: grid; place-content: center; padding: 1.25rem .5rem; text-align: center; background: var(--navy) }
.departs strong { font-size: 1.4rem; color: var(--lane-yellow); font-variant-numeric: tabular-nums }
.sailing .departs small { color: #c9d8e6 }
.need { text-align: end }
.need strong { font-size: 1.4rem }
.sailing:hover, .sailing:focus-within { border-color: var(--primary) }

/* The link covers its whole card. */
.route a { color: inherit; text-decoration: none }
.route a::after { content: ""; position: absolute; inset: 0 }
