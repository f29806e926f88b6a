# Notes

## Open questions
None.

## Rules that must always hold

### Who may see and do what
- A visitor sees nothing but the sign-in form.
- A **dispatcher** sees the sailings and their own offers. They offer trucks, and change or withdraw their own offers.
- A **loading officer** posts sailings, and sees every offer with its dispatcher's name and e-mail address. On any open sailing they can change the meters or the spending limit, set an offer aside or put it back, accept the proposed set or call the whole thing off. They can't make an offer, or change the terms of one. They invite and disable dispatchers.
- An **admin** is an officer who also gives out roles. Any admin can demote or disable any other.

### What stays hidden
- A dispatcher never sees a rival's price or address, the total or the limit, before or after the decision. Nothing that they're shown depends on the limit or a rival's price, except through which trucks an officer has accepted. So they aren't told whether their truck is in the proposed set, since they could find a rival's price by trying their own.
- Nobody offers on a sailing whose prices their account could see as an officer. Someone who stops being an officer or an admin can't offer on any sailing that was open at that moment, and is told why when they try. That doesn't cover a demotion from before those were recorded.
- While someone is disabled, they're never shown a price that has been offered since. An officer's request that's still on its way when they're disabled or demoted is refused.
- Drivers may see a **printout** at the ramp. So none has the limit or what's proposed, and an officer's printout of a sailing has no price or e-mail address either, whatever is open on the screen. Printing while a dialog is open gives the page behind it, unless the session has ended.

### Sailings
- A boat, which is a route and a departure time, can't be posted while it's taking offers. It can be posted again after a decision.
- The route, the times and the note that an offer was made for never change.
- The meters that an officer changes are the posting's total, which stays above what's been freed. The **remaining** meters are that total, less what its accepted sets free.
- What's accepted on a posting never costs more than its limit, if it has one. So the limit can't go below what's owed there.
- A sailing closes once, at its departure or before. After that neither it, its limit nor its offers ever change.

### The proposed set
- An offer **stands** until it's withdrawn, set aside or accepted, or its sailing closes. It stands again if it's put back.
- If the cheapest set of the standing offers that frees the remaining meters fits what's left of the limit, it's proposed.
- Otherwise the officer's screen and board say why, and by how much: all of the offers together fall short, or that set is over the limit.
- The app then proposes a **part set**. No set that fits what's left of the limit frees more, or as much for less money. If no truck fits, there's nothing to accept. The screen and the question before accepting say how many meters will still be missing.

### Accepting
- What's accepted is just the set that the officer was looking at, and it's still the one that would be proposed at that moment. So it's refused if the remaining meters have changed, or if it was shown as a part and is now enough, or the reverse. It's also refused if one of its offers has been withdrawn, set aside or changed, even if that offer was then put back or changed back.
- Nobody accepts an offer that their own account made.
- Accepting a set that's enough closes the sailing. A part set leaves it open, and can be followed by others. The other offers then keep their place in ties, and new ones can be made.
- An accepted truck waits from that moment, and stays accepted at its price, even if the offers are called off or the boat departs. Its offer can't be changed, withdrawn or set aside, even when its dispatcher is disabled or promoted.

### No truck is paid twice
- Two postings **overlap** if they have the same route and each departs before the other's next boat. So the postings of one boat overlap, even if it's delayed, and a posting doesn't overlap its own next boat.
- No truck is accepted twice on one posting, or on two that overlap. So it can't be offered, nor its offer put back, while it waits or has a standing offer on that posting or an overlapping one. The refusal says which, and gives no rival's name or price.
- An earlier release could save such an offer. A set that would then pay a truck again is refused, with its plate and the advice to set an offer aside. A truck that was already paid twice stays accepted, and doesn't stop others.
- Whichever posting someone looks at, they're told of the trucks that wait on every posting that overlaps it: a dispatcher of their own, and an officer and the ramp's printout of all of them. The printout gives the boat that each waits for.

### Putting an offer back
- Any officer may put an offer back, whoever set it aside. It has just the plate, length and price that its dispatcher last gave it, and is still theirs.
- It's refused while its dispatcher is disabled or an officer, and on a sailing whose prices they could see as one. A refusal says why, and changes nothing.
- A truck is never held back on terms that its dispatcher has since replaced or withdrawn. So offering it again removes that dispatcher's set-aside offers of it for good, on that posting and on the open ones that overlap it. The one exception is an offer that an earlier release let them repeat, which can be put back until they remove it or offer that truck once more.
- An offer that's refused replaces nothing, and nobody's offer replaces another account's.

## Other rules

### Amounts and ties
- A truck is 1 to 60 m long, and a sailing needs 1 to 1,000 m. A price is €0.01 to €100,000, and a limit €0.01 to €1,000,000, both to the cent.
- A limit covers one posting, so a boat that's posted again has its own, or none. An officer gives it when posting, and can set, change or remove it while the sailing is open. A new limit only stops a set from being accepted if it changes what's proposed.
- A dispatcher can have 50 offers on one sailing, counting those that were accepted, and those that are set aside until they remove or replace them.
- Of two sets that are equally good, the one that does without the latest offer is proposed. Changing an offer makes it the latest, and putting it back doesn't.

### People
- Someone may join under any name, and offer any plate. There's no booking list to check it against.
- Colleagues are rivals. Each account sees only its own offers, even within one firm.
- A former officer may offer on a later posting of the same ferry, though dispatchers may well ask the prices there that the officer saw the first time.
- When a dispatcher is disabled or made an officer, their standing offers are set aside, and an offer that's still on its way is refused. Enabling them again doesn't put those back, but an officer then can.

### Plates, ports and times
- Plates and ports are compared by their letters and digits, without case, spaces, punctuation or invisible characters. Wide letters, other scripts' digits, and the Cyrillic and Greek capitals that look like Latin ones count as the plain ones. An accent as in Ö counts, but a Devanagari or Thai vowel sign doesn't. O isn't 0.
- A plate's country isn't known, and its spaces don't count, so K-OM 123 and KO-M 123 are one truck.
- A line break or other control character in a new plate is saved as a space. One that an earlier release saved is mailed as a space.
- A sailing's times are entered and shown in the time zone of the browser that posted it, and offers close at its departure. So an officer in another time zone than the port posts the wrong moment. When the clocks go back and a time comes twice, it means the first.
- Overlapping postings with different departures may take offers at the same time, since they can be two real boats.
- A truck can wait on two postings that don't overlap each other. A posting that overlaps both lists it once for each boat, and the board counts it as one truck.

### Setting an offer aside
- An offer that's set aside keeps the officer's reason, which its dispatcher sees. While the sailing is open, they're also told that an officer may put it back unless they remove it. One that they've removed is gone for good.
- An offer that's put back loses its reason. It's put back even if it doesn't fit the limit.
- A press of "Put back" or "Set aside" that arrives late is refused if the offer has been put back since it was shown, so it can't undo a newer decision.

### Screens
- A sailing stays on the board until its next boat has left. While it's open, its card and its screen show the remaining meters, and once it closes it's in the history.
- A sailing that's called off or departs after a part set is "Partly freed", and the history counts its meters, trucks and money.
- An officer's list of offers opens with the proposed ones, then those that wait, the others and those set aside, each with the cheapest per meter first. Its headings are only numbered if the officer sorts by several columns. It has the dispatchers' addresses before and after the decision, and its search finds them.
- A plate is drawn in one piece on every screen and printout, just as it is when it stands alone, whichever way its letters run.

### Mail
- When a part set is accepted, its dispatchers are mailed about just its trucks. When a set closes the sailing, each dispatcher with an offer that still stood is mailed which of those trucks wait and which sail. Nobody is mailed when an offer is put back, the offers are called off or the boat departs.
- A mail about offers that weren't chosen has the subject "Your other offer wasn't taken" if, as it's sent, a truck of that dispatcher's waits on that posting or an overlapping one.
- A mail that can't be sent before the next boat leaves is dropped. One that's delayed leaves out any truck that an overlapping posting has held back since.
