@import "stet/look";

/* Harbor blue, with the yellow of a car deck's lane markings. */
@palette { color: #14538c; gray: cool }

:root { --navy: #0c2a47; --lane-yellow: #ffc933 }

.account { display: flex; align-items: center; gap: .5rem; color: inherit; text-decoration: none; line-height: 1.15 }
.account small { display: block; color: var(--muted-foreground); text-transform: capitalize }
main > .stats { margin-bottom: 1rem }
.form-card { max-width: 36rem }
.pair { display: grid; grid-template-columns: 1fr 1fr; gap: 1rem; align-items: start }
.with-side { display: grid; grid-template-columns: minmax(0, 1fr) 22rem; gap: 1rem; align-items: start }
@media (width < 56rem) { .with-side { grid-template-columns: minmax(0, 1fr) } }

/* A truck's plate, drawn like the real thing in both light and dark. */
.plate {
  display: inline-block; flex: none; padding: .1rem .5rem; white-space: nowrap;
  font: 600 .9rem/1.4 ui-monospace, monospace; color: #111; background: #fff;
  border: 1px solid #556; border-inline-start: .4rem solid #1d4fa8; border-radius: .25rem;
}
.plate-text { white-space: nowrap }

@media print { .screen-only { display: none !important } }

/* The look prints an open dialog in place of the page, and an officer's can have a price in it. */
@media print { dialog:not(.sign-in-again) { display: none !important; transition: none } }
@media screen { .print-only { display: none !important } }

.reason { display: block; max-width: 16rem; white-space: normal; overflow-wrap: anywhere; color: var(--muted-foreground) }

.sign-in { width: min(24rem, 100% - 2rem); margin-inline: auto }
.signed-out { visibility: hidden }
.sign-in-again { width: 26rem; border: 0; background: none; box-shadow: none }
.sign-in-again[open] { display: grid; gap: 1rem }
.sign-in-again > .row { order: -1 }
.sign-in-again::backdrop { background: var(--background) }
fieldset[name=code] { display: contents }
