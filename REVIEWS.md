# Reviews

## 2027-01-09, at 438065a
Four small bugs were found. None gives a wrong set or a wrong amount, loses data, or shows a dispatcher a rival's price.

### Bugs, worst first
1. **A printout can have the proposed set and its price.**
   - Input: a sailing needs 35 m, with a limit of €777. AN 1 and AN 2 are each 17 m at €200, and BO 1 is 17 m at €90,000. An officer presses "Accept this set", and prints from the browser while the question is open.
   - Right: no price, and nothing about what's proposed. NOTES.md says "An officer's printout of a sailing has no prices on it" and "No printout of a sailing or the board says what's proposed".
   - Seen, with Chromium's print styles: the sheet has just "Hold back 2 trucks for €400? 1 m will still be missing, so offers stay open…" and the two buttons. That part set is only proposed because of the limit.
2. **A dispatcher's name can turn the text after it backward, on the ramp's printout and the People screen.**
   - Input: cy@example.com has the name "Cy" followed by the invisible U+202E, which joining allows. They offer CY 1, of 15 m, and it's accepted.
   - Right: "CY 1, 15 m, Cy, for the boat on Mar 1, 6:30 PM", since NOTES.md says that the printout gives the boat that each truck waits for. The People screen should have "Cy (cy@example.com)", since anyone can take any name, and the address is how an admin knows whom they're making an officer.
   - Seen: "CY 1, 15 m, CyMP 03:6 ,1 raM no taob eht rof ," and "Cy(moc.elpmaxe@yc)". An ordinary Arabic name is drawn properly.
3. **An officer who has just been disabled can read prices that are offered afterward.** It takes a script, and lasts about three seconds.
   - Input: the officer sends the headers of `POST /_calls/board/for_officer`, and holds its body back for 2 s. Meanwhile an admin disables them and posts a sailing, and Ann offers a truck on it for €4,321.
   - Right: a refusal, as an officer who's demoted in the same way gets (src/former_officers.tests). They were never an officer while that price existed.
   - Seen, on the built server: a 200 with that price. `desk/review` does the same for a new offer on an earlier posting. A body that's held for 4 s gets nothing, and nor does a tab that's left open.
4. **Two ports that differ only in a vowel sign count as one.**
   - Input: post मुंबई → मांडवा (Mumbai to Mandwa) at 14:00, and then मुंबई → मांडवी (Mumbai to Mandvi) at 14:00.
   - Right: both are posted. NOTES.md says that ports are compared by their letters and that accents count, and README.md that they're the same just if they read the same.
   - Seen: the second is refused with "That sailing is already on the board, and taking offers."

### For the owner to decide
Each of these was tried, and could hurt someone. README.md or NOTES.md allows it, so it isn't counted as a bug.
- **An old offer can be put back after its dispatcher has withdrawn a newer one for that truck.** BO 1, 15 m at €210, is set aside as "Wrong length". Bo offers it again as 17 m at €300, withdraws that, and is told "BO 1 is no longer on offer." An officer puts the first offer back and accepts, so the truck waits for €210. Bo's only warning is the small line on the old row.
- **A stranger can have your truck held back.** Ann offers BO 7 at €1, and Bo's own offer of it is refused. Once it's accepted, Ann is mailed that it waits, and Bo isn't told.
- **A truck can be paid twice for one ferry.** BO 1 was accepted at 14:00, and again when that ferry was posted for 18:30, its next boat's time. It was also accepted again with "Larvik havn" for "Larvik". So was K-OM 123, as "D K-OM 123".
- **Two real trucks can count as one.** With K-OM 123 on offer, KO-M 123 is told that someone else has offered it.
- **One boat can be open twice, and each posting has its own limit.** It's posted for 14:00 from a browser in Oslo, with a limit of €250, and for 14:00 from one in London, with none. Both take offers and both can be accepted, here for €1,100 in all.
- **Someone who has seen the prices can undercut them.** An officer's second account offered €199.99 against €200, and the officer accepted it. A former officer is refused on the 14:00 posting, but can offer on the same ferry once it's posted for 14:30.
- **A mail's subject can seem to take back an earlier one.** Bo is told to hold back BO 1. The ferry is posted again, his other trucks aren't chosen, and the next mail is "Your offer wasn't taken", with no word of BO 1. After a part set on the same posting, it says "Your other offer".

### What else was tried, with nothing found
- **The built server.** 150 random sailings with ties, limits, and offers set aside and put back agreed with trying every set. With 1,000 offers for 1,000 m, the officer's query took 11 ms, and accepting all 1,000 took 0.13 s. Also 40 races of two acceptances and a withdrawal, a kill and a restart, a repeated offer, officers' queries from a dispatcher and a visitor, a relay that refuses one mailbox, and plates with control characters or markup.
- **Accepting on the page.** The set changed behind the question, by a slow or lost "Put back" and by an offer that came and went. Nothing was accepted that the question hadn't named.
- **The rest of the page.** Prices such as "1.200" and "250,50" in four languages, five time zones, a reload while posting, sorting and searching, rows that move under an open dialog, double clicks, a phone's width, and printing while a notice is showing.
- **Accounts.** Inviting a member, joining with an invited address, a dispatcher's address as ADMIN_EMAIL, and the open tab of an officer who's demoted or disabled.
