# Notes

## Open questions
- **Should a former officer be kept off a later posting of the same ferry?** They aren't, since later postings are open to them. Dispatchers may well ask the prices there that the officer saw the first time.

## Rules that must always hold

### Who may see and do what
- A visitor sees nothing but the sign-in form.
- A **dispatcher** sees the sailings and their own offers. They offer trucks, and change or withdraw their own offers.
- A **loading officer** posts sailings and sees every offer. On any open sailing they can change the meters, set an offer aside, accept the proposed set or call the whole thing off. They can't make an offer, or change the terms of one. They invite and disable dispatchers.
- An officer's list of offers has each dispatcher's e-mail address with their name, before and after the decision, and its search finds the address. No printout of a sailing has it, and no dispatcher sees another's.
- An **admin** is an officer who also gives out roles. Any admin can demote or disable any other.

### The proposed set
- The proposed set frees at least the meters that are needed.
- No other set of the standing offers frees enough for less money.
- The app says that the offers fall short only when all of them together don't free enough.
- No truck is counted twice on one sailing, unless an earlier release saved both offers. That set can't be accepted.

### Boats that are posted again
- A boat, which is a route and a departure time, can't be posted while it's taking offers. It can be posted again after a decision.
- Two postings **overlap** if they have the same route and each departs before the other's next boat. So the postings of one boat overlap, even if it's delayed, and a posting doesn't overlap its own next boat.
- No truck is accepted on two postings that overlap, or twice on one.
- A truck can't be offered on a posting while it waits on one that overlaps it, or has a standing offer on an open one that does. The refusal says which, and gives no rival's name or price.
- Whichever posting someone looks at, they're told of the trucks that wait on every posting that overlaps it: a dispatcher of their own, and an officer and the ramp's printout of all of them. The printout gives the boat that each waits for.

### Accepting
- A set containing a withdrawn, set-aside or changed offer can't be accepted, even if the offer was changed back.
- What's accepted is just the set that the officer was looking at, and it's still the cheapest at that moment.
- A set that has a truck twice, or one that already waits on an overlapping posting, is refused, whichever release saved its offers. The refusal names the plate, and says to set an offer aside.
- What was accepted earlier stays, even a truck that was paid twice, and doesn't stop other trucks from being accepted.
- Nobody accepts an offer that their own account made.
- A sailing is decided once, before it departs. After that neither it nor its offers ever change, so a truck that waits is owed just what its dispatcher asked.
- The route, the times and the note that an offer was made for never change.

### Sealed prices
- Nobody offers on a sailing whose prices their account could see as an officer. Someone who stops being an officer or an admin can't offer on any sailing that was open at that moment, and is told why when they try. Later postings are open to them.
- A dispatcher never sees a rival's price, nor the total, before or after the decision.
- While a sailing is open, nothing that a dispatcher is shown depends on a rival's price. So they aren't told whether their truck is in the proposed set, since they could find a rival's price by trying their own.

## Other rules
- Prices are in euros, to the cent. The app records what's owed, and pays nobody.
- Anyone may join, under any name, and offer any plate. There's no booking list to check it against, so the officer sets aside an offer that's wrong.
- An officer's second account can't be detected.
- A demotion that an earlier release saved wasn't recorded, and keeps nobody from offering.
- Colleagues are rivals. Each account sees only its own offers, even within one firm.
- Offers close at the posted departure, on the clock of the officer's browser. So an officer in another time zone than the port posts the wrong moment.
- Of two sets that cost the same, the one that does without the latest offer is proposed. Changing an offer makes it the latest.
- A truck is 1 to 60 m long, its price is €0.01 to €100,000, and a sailing needs 1 to 1,000 m.
- Plates and ports are compared by their letters and digits, without case, spaces, punctuation or invisible characters. Wide letters, other scripts' digits, and the Cyrillic and Greek capitals that look like Latin ones count as the plain ones. Accents count, and O isn't 0.
- A plate's country isn't known, and its spaces don't count, so K-OM 123 and KO-M 123 are one truck.
- A dispatcher who offers a plate may learn that it's on offer or waits, but not whose it is, or its price.
- A dispatcher can have 50 offers on one sailing, counting those that are set aside until they remove them.
- An offer that's set aside keeps the officer's reason, which its dispatcher sees. The truck can be offered again.
- When a dispatcher is disabled or made an officer, their offers on open sailings are set aside, and an offer that's still on its way is refused.
- A sailing's times are shown in the time zone of the officer who posted it. When the clocks go back and a time comes twice, it means the first.
- Another name for the same port makes it another boat.
- Overlapping postings with different departures may take offers at the same time, since they can be two real boats.
- A truck can wait on two postings that don't overlap each other. A posting that overlaps both lists it once for each boat, and the board counts it as one truck.
- A sailing stays on the board until its next boat has left.
- An officer's printout of a sailing has no prices on it, since drivers may see it at the ramp.
- When a set is accepted, each dispatcher with a standing offer is mailed which of their trucks wait and which sail. A mail that can't be sent before the next boat leaves is dropped. One that's delayed leaves out any truck that an overlapping posting has held back since.
