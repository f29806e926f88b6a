# Notes

## Open questions
None.

## Rules that must always hold

### Who may see and do what
- A visitor sees nothing but the sign-in form.
- A **dispatcher** sees the sailings and their own offers. They offer trucks, and change or withdraw their own offers.
- A **loading officer** posts sailings and sees every offer. On any open sailing they can change the meters or the spending limit, set an offer aside or put it back, accept the proposed set or call the whole thing off. They can't make an offer, or change the terms of one. They invite and disable dispatchers.
- An officer's list of offers has each dispatcher's e-mail address with their name, before and after the decision, and its search finds the address. No printout of a sailing has it, and no dispatcher sees another's.
- An **admin** is an officer who also gives out roles. Any admin can demote or disable any other.

### The spending limit
- A posting may have a limit, from €0.01 to €1,000,000. An officer gives it when posting, and can set, change or remove it while the sailing is open.
- What's accepted on a posting never costs more than its limit. So the limit can't go below what's owed there.
- Only officers see the limit, and no printout has it.
- No printout of a sailing by an officer has a price, the limit or what's proposed, whatever is open on the screen.

### The proposed set
- An offer **stands** until it's withdrawn, set aside or accepted, or its sailing closes. It stands again if it's put back. The **remaining** meters are the posting's total, less what its accepted sets free.
- If the cheapest set of the standing offers that frees the remaining meters fits what's left of the limit, it's proposed.
- Otherwise the officer's screen and board say why, and by how much: all of the offers together fall short, or that set is over the limit.
- The app then proposes a **part set**. No set that fits what's left of the limit frees more, or as much for less money. If no truck fits, there's nothing to accept. The screen and the question before accepting say how many meters will still be missing.
- No truck is counted twice on one sailing, unless an earlier release saved both offers. That set can't be accepted.

### Boats that are posted again
- A boat, which is a route and a departure time, can't be posted while it's taking offers. It can be posted again after a decision.
- Two postings **overlap** if they have the same route and each departs before the other's next boat. So the postings of one boat overlap, even if it's delayed, and a posting doesn't overlap its own next boat.
- No truck is accepted on two postings that overlap, or twice on one.
- A truck can't be offered on a posting while it waits on one that overlaps it, or has a standing offer on an open one that does. The refusal says which, and gives no rival's name or price.
- Whichever posting someone looks at, they're told of the trucks that wait on every posting that overlaps it: a dispatcher of their own, and an officer and the ramp's printout of all of them. The printout gives the boat that each waits for.

### Putting an offer back
- Only an officer puts an offer back, and only while its sailing is open. Any officer may, whoever set it aside.
- An offer that's put back has just the plate, length and price that its dispatcher last gave it, and is still theirs.
- A truck is never held back on terms that its dispatcher has since replaced or withdrawn. So offering it again removes that dispatcher's set-aside offers of it for good, on that posting and on the open ones that overlap it.
- An offer that's refused replaces nothing, and nobody's offer replaces another account's.
- It's refused wherever a new offer of that truck would be: while the truck waits or has another standing offer, on that posting or an overlapping one.
- It's refused while its dispatcher is disabled or an officer, and on a sailing whose prices they could see as one.
- A refusal says why, and changes nothing.

### Accepting
- A set containing a withdrawn, set-aside or changed offer can't be accepted, even if the offer was changed back. So a set that was shown before one of its offers was set aside and put back has to be looked at again.
- What's accepted is just the set that the officer was looking at, and it's still the one that would be proposed at that moment. So it's refused if the remaining meters have changed, or if it was shown as a part and is now enough, or the reverse.
- A set that has a truck twice, or one that already waits on that posting or an overlapping one, is refused, whichever release saved its offers. The refusal names the plate, and says to set an offer aside.
- What was accepted earlier stays, even a truck that was paid twice, and doesn't stop other trucks from being accepted.
- Nobody accepts an offer that their own account made.
- Accepting a part set leaves the sailing open, and can be done repeatedly. Other offers stand and keep their place in ties, and new ones can be made. Accepting a set that's enough closes the sailing.
- An accepted truck stays accepted at its price, and waits from that moment. Its offer can't be changed, withdrawn or set aside, even when its dispatcher is disabled or promoted.
- The meters that an officer changes are the posting's total, which stays above what's been freed.
- A sailing closes once, at its departure or before. After that neither it, its limit nor its offers ever change.
- If the offers are called off or the boat departs after a part set, its trucks still wait and are still owed. The sailing is then "Partly freed", and the history counts its meters, trucks and money.
- The route, the times and the note that an offer was made for never change.

### Sealed prices
- Nobody offers on a sailing whose prices their account could see as an officer. Someone who stops being an officer or an admin can't offer on any sailing that was open at that moment, and is told why when they try. Later postings are open to them.
- While someone is disabled, they're never shown a price that has been offered since. An officer's request that's still on its way when they're disabled or demoted is refused.
- A dispatcher never sees a rival's price, nor the total, before or after the decision.
- Nothing that a dispatcher is shown depends on the limit or a rival's price, except through which trucks an officer has accepted. So they aren't told whether their truck is in the proposed set, since they could find a rival's price by trying their own.

## Other rules
- Prices are in euros, to the cent. The app records what's owed, and pays nobody.
- Anyone may join, under any name, and offer any plate. There's no booking list to check it against, so the officer sets aside an offer that's wrong.
- An officer's second account can't be detected.
- A former officer may offer on a later posting of the same ferry, though dispatchers may well ask the prices there that the officer saw the first time.
- A demotion that an earlier release saved wasn't recorded, and keeps nobody from offering.
- Colleagues are rivals. Each account sees only its own offers, even within one firm.
- Offers close at the posted departure, on the clock of the officer's browser. So an officer in another time zone than the port posts the wrong moment.
- Of two sets that are equally good, the one that does without the latest offer is proposed. Changing an offer makes it the latest.
- A truck is 1 to 60 m long, its price is €0.01 to €100,000, and a sailing needs 1 to 1,000 m.
- Plates and ports are compared by their letters and digits, without case, spaces, punctuation or invisible characters. Wide letters, other scripts' digits, and the Cyrillic and Greek capitals that look like Latin ones count as the plain ones. Accents count, and O isn't 0.
- A plate is drawn in one piece on every screen and printout, just as it is when it stands alone, whichever way its letters run.
- A line break or other control character in a new plate is saved as a space. One that an earlier release saved is mailed as a space.
- A plate's country isn't known, and its spaces don't count, so K-OM 123 and KO-M 123 are one truck.
- A dispatcher who offers a plate may learn that it's on offer or waits, but not whose it is, or its price.
- A dispatcher can have 50 offers on one sailing, counting those that were accepted, and those that are set aside until they remove or replace them.
- An offer that's set aside keeps the officer's reason, which its dispatcher sees. The truck can be offered again.
- While its sailing is open, its dispatcher is told there that an officer may put it back unless they remove it. One that they've removed is gone for good.
- If an earlier release let a dispatcher repeat an offer, the one that's set aside can still be put back, until they remove it or offer that truck once more.
- An offer that's put back loses its reason and keeps its place in ties, even if it doesn't fit the limit. Nobody is mailed.
- A press of "Put back" or "Set aside" that arrives late is refused if the offer has been put back since it was shown, so it can't undo a newer decision.
- When a dispatcher is disabled or made an officer, their standing offers on open sailings are set aside, and an offer that's still on its way is refused. Enabling them again doesn't put those back, but an officer then can.
- An officer's list of offers opens with the proposed ones, then those that wait, the others and those set aside, each with the cheapest per meter first. Its headings are only numbered if the officer sorts by several columns.
- A sailing's times are shown in the time zone of the officer who posted it. When the clocks go back and a time comes twice, it means the first.
- Another name for the same port makes it another boat.
- Overlapping postings with different departures may take offers at the same time, since they can be two real boats.
- A truck can wait on two postings that don't overlap each other. A posting that overlaps both lists it once for each boat, and the board counts it as one truck.
- A sailing stays on the board until its next boat has left.
- A limit covers one posting. A boat that's posted again has a limit of its own, or none.
- A new limit only stops a set from being accepted if it changes what's proposed.
- While a sailing is open, its card on the board and its screen show the remaining meters. It's in the history once it closes.
- An officer's printout of a sailing has no prices on it, since drivers may see it at the ramp. No printout of a sailing or the board says what's proposed, since that depends on the limit.
- Printing while a question or a dialog is open gives the page behind it, unless the session has ended.
- When a part set is accepted, its dispatchers are mailed about just its trucks. When a set closes the sailing, each dispatcher with an offer that still stood is mailed which of those trucks wait and which sail. Nobody is mailed when the offers are called off or the boat departs.
- A mail about offers that weren't chosen has the subject "Your other offer wasn't taken" if, as it's sent, a truck of that dispatcher's waits on that posting or an overlapping one.
- A mail that can't be sent before the next boat leaves is dropped. One that's delayed leaves out any truck that an overlapping posting has held back since.
