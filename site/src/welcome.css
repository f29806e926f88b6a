.welcome { display: grid; grid-template-columns: minmax(0, 6fr) minmax(0, 5fr); align-items: center; min-height: 100dvh }
.pitch { align-self: stretch; display: flex; flex-direction: column; gap: 1.5rem; padding-top: 2.5rem; color: #c9d8e6; background: var(--navy) }
.pitch > :not(svg) { margin: 0; padding-inline: clamp(1.25rem, 6vw, 5rem) }
.name { display: flex; align-items: center; gap: .5rem; font-size: 1.15rem; font-weight: 600; color: var(--lane-yellow) }
.pitch > h1 { margin-top: auto; font-size: clamp(2rem, 4.5vw, 3.5rem); line-height: 1.05; color: #fff }
ol { display: grid; gap: .75rem; font-size: 1.05rem; list-style-position: inside }
li::marker { font-weight: 700; color: var(--lane-yellow) }
b { color: #fff }
.ferry { width: 100%; margin-top: auto }

@media (width < 50rem) {
  .welcome { grid-template-columns: minmax(0, 1fr); align-content: start; gap: 1.5rem; padding-bottom: 1.5rem }
  .pitch { gap: 1rem; padding-top: 1.25rem }
  ol { gap: .25rem; font-size: .9rem }
}
