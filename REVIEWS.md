# Reviews

## 2027-01-09, at 438065a
Four small bugs were found. None gives a wrong set or a wrong amount, loses data, or shows a dispatcher a rival's price.

### Bugs, worst first
1. **A printout can have the proposed set and its price.**
   - Input: a sailing needs 35 m, with a limit of €777. AN 1 and AN 2 are each 17 m at €200, and BO 1 is 17 m at €90,000. An officer presses "Accept this set", and prints from the browser while the question is open.
   - Right: no price, and nothing about what's proposed. NOTES.md says "An officer's printout of a sailing has no prices on it" and "No printout of a sailing or the board says what's proposed".
   - Seen, with Chromium's print styles: the sheet has just "Hold back 2 trucks for €400? 1 m will still be missing, so offers stay open…" and the two buttons. That part set is only proposed because of the limit.
2. **A dispatcher's name can turn the text after it backward, on the ramp's printout and the People screen.**
   - Input: cy@example.com has the name "Cy" followed by the invisible U+202E, which joining allows. They offer CY 1, of 15 m, and it's accepted.
   - Right: "CY 1, 15 m, Cy, for the boat on Mar 1, 6:30 PM", since NOTES.md says that the printout gives the boat that each truck waits for. The People screen should have "Cy (cy@example.com)", since anyone can take any name, and the address is how an admin knows whom they're making an officer.
   - Seen: "CY 1, 15 m, CyMP 03:6 ,1 raM no taob eht rof ," and "Cy(moc.elpmaxe@yc)". An ordinary Arabic name is drawn properly.
3. **An officer who has just been disabled can read prices that are offered afterward.** It takes a script, and lasts about three seconds.
   - Input: the officer sends the headers of `POST /_calls/board/for_officer`, and holds its body back for 2 s. Meanwhile an admin disables them and posts a sailing, and Ann offers a truck on it for €4,321.
   - Right: a refusal, as an officer who's demoted in the same way gets (src/former_officers.tests). They were never an officer while that price existed.
   - Seen, on the built server: a 200 with that price. `desk/review` does the same for a new offer on an earlier posting. A body that's held for 4 s gets nothing, and nor does a tab that's left open.
4. **Two ports that differ only in a vowel sign count as one.**
   - Input: post मुंबई → मांडवा (Mumbai to Mandwa) at 14:00, and then मुंबई → मांडवी (Mumbai to Mandvi) at 14:00.
   - Right: both are posted. NOTES.md says that ports are compared by their letters and that accents count, and README.md that they're the same just if they read the same.
   - Seen: the second is refused with "That sailing is already on the board, and taking offers."

### For the owner to decide
Each of these was tried, and could hurt someone. README.md or NOTES.md allows it, so it isn't counted as a bug.
- **An old offer can be put back after its dispatcher has withdrawn a newer one for that truck.** BO 1, 15 m at €210, is set aside as "Wrong length". Bo offers it again as 17 m at €300, withdraws that, and is told "BO 1 is no longer on offer." An officer puts the first offer back and accepts, so the truck waits for €210. Bo's only warning is the small line on the old row.
- **A stranger can have your truck held back.** Ann offers BO 7 at €1, and Bo's own offer of it is refused. Once it's accepted, Ann is mailed that it waits, and Bo isn't told.
- **A truck can be paid twice for one ferry.** BO 1 was accepted at 14:00, and again when that ferry was posted for 18:30, its next boat's time. It was also accepted again with "Larvik havn" for "Larvik". So was K-OM 123, as "D K-OM 123".
- **Two real trucks can count as one.** With K-OM 123 on offer, KO-M 123 is told that someone else has offered it.
- **One boat can be open twice, and each posting has its own limit.** It's posted for 14:00 from a browser in Oslo, with a limit of €250, and for 14:00 from one in London, with none. Both take offers and both can be accepted, here for €1,100 in all.
- **Someone who has seen the prices can undercut them.** An officer's second account offered €199.99 against €200, and the officer accepted it. A former officer is refused on the 14:00 posting, but can offer on the same ferry once it's posted for 14:30.
- **A mail's subject can seem to take back an earlier one.** Bo is told to hold back BO 1. The ferry is posted again, his other trucks aren't chosen, and the next mail is "Your offer wasn't taken", with no word of BO 1. After a part set on the same posting, it says "Your other offer".

### What else was tried, with nothing found
- **The built server.** 150 random sailings with ties, limits, and offers set aside and put back agreed with trying every set. With 1,000 offers for 1,000 m, the officer's query took 11 ms, and accepting all 1,000 took 0.13 s. Also 40 races of two acceptances and a withdrawal, a kill and a restart, a repeated offer, officers' queries from a dispatcher and a visitor, a relay that refuses one mailbox, and plates with control characters or markup.
- **Accepting on the page.** The set changed behind the question, by a slow or lost "Put back" and by an offer that came and went. Nothing was accepted that the question hadn't named.
- **The rest of the page.** Prices such as "1.200" and "250,50" in four languages, five time zones, a reload while posting, sorting and searching, rows that move under an open dialog, double clicks, a phone's width, and printing while a notice is showing.
- **Accounts.** Inviting a member, joining with an invited address, a dispatcher's address as ADMIN_EMAIL, and the open tab of an officer who's demoted or disabled.

## 2027-01-09, second review, at 3418e52
This looked where the first didn't, on the built server, with real clicks and keys in Chromium. Three more small bugs were found, all in what the page shows. None gives a wrong set or a wrong amount, loses data, or shows a dispatcher a rival's price. The program hasn't changed, so the four above are still open.

### Bugs, worst first
1. **A plate with an Arabic letter is mixed up with what follows it, on the ramp's printout and the dispatcher's screen.** Moroccan plates have such a letter, and no invisible character is needed.
   - Input: a sailing needs 60 m. Bo offers these three trucks, and they're accepted. Below, A, B and D stand for their letters (U+0623, U+0628 and U+062F), so that this file shows the order that was drawn.
     - 17 m: `12345-أ-6`
     - 15 m: `67890-ب-1`
     - 16 m: `24680-د-40`
   - Right: each plate is in one piece, followed by its own length. The ramp holds trucks back by that sheet, and SPEC.md says that dispatchers see which of their trucks will wait.
   - Seen, from left to right: the printout has "12345-17 ,6-A m, Bo" and "67890-15 ,1-B m, Bo", so each length has become part of the plate. Bo is told "12345-1-B-67890 ,6-A, and 24680-40-D will wait for the next boat", in which two trucks have swapped their endings.
2. **A route whose ports are both in Arabic is drawn backward.**
   - Input: post a sailing with these ports.
     - From Tangier: `طنجة`
     - To Algeciras: `الجزيرة الخضراء`
   - Right: the arrow points at Algeciras. It's all that tells a dispatcher which way the boat goes, and a ferry line has both directions.
   - Seen: Algeciras is on the left and Tangier on the right, and the arrow points right, at Tangier. That's on the board, in the history and on the sailing's printout.
3. **Searching My offers or History for the date that a row shows can miss it, if the reader is in another time zone than the port.**
   - Input: an officer in Europe/Oslo posts a sailing for 2027-04-19 at 00:45, and accepts Ann's AN 2 at €300. In a browser in Europe/London, Ann opens My offers, where the row says "Apr 19, 2027, 12:45 AM", and searches for "Apr 19".
   - Right: that row, as in Oslo. NOTES.md says that a sailing's times are in the zone of the officer who posted it, and these lists are for checking invoices against.
   - Seen: no rows. "Apr 18" finds it. An officer's History does the same. "12:45" finds nothing in either zone.

### For the owner to decide
Each of these was tried, and could hurt someone. No rule forbids it, so it isn't counted as a bug.
- **A slip in the next boat's date can't be mended once a set is accepted.** The Mar 1 ferry is posted with its next boat on Apr 1, and BO 1 is accepted. On the Mar 20 sailing of that route, Bo can't offer BO 1, and is told that it "will wait for the next boat". That day's printout has the ramp hold it back until Apr 1. The first posting can't be changed or called off.
- **The officer isn't told when a dispatcher's mail hasn't gone.** With the relay down, the question says "the dispatchers are told", and the screen afterward is as usual. Only the server's log has the failure, so nobody knows to phone the dispatcher.
- **A stranger's address can look just like a colleague's.** Someone joins as "Ann" at example.com with a Cyrillic a (U+0430) in the domain, which takes a mailbox at that lookalike. The People screen then has two rows that read "Ann (ann@example.com)", and the question is just "Make Ann an officer?".
- **A stranger can stall a sailing with a script.** They offer 30 m at €1, and switch between €1 and €2 twice a second. Three tries at accepting and four at setting the offer aside were all refused as changed. Disabling the account ends it, but no refusal suggests that.
- **Someone who was invited as an officer by mistake can't offer on the open sailings.** The admin invites Di again as a dispatcher before she has used the link. She has never signed in, but her offer is refused with "You were an officer while this sailing was open, and could see its prices."
- **The screen and the mail can name different times, if a browser's time zone rules aren't the server's.** For a next boat at 18:30 on Feb 1 in America/Havana, the mail said 18:30 and the screen said 5:30 PM. The server has the rules of 2026f, and this Chromium's differ there. Its 417 other zones agreed, in February and July.

### What else was tried, with nothing found
- **The page.** A PDF of the ramp's list with 102 trucks, from a browser in dark mode. The last page of offers emptying, picking a known truck by keyboard, lengths, meters and limits such as "16,5" and "1.000", opening the posting form directly in four time zones, and the longest names, ports and plates. A typed limit that's quoted in a notice isn't printed.
- **Two things at once.** Two tabs changing one offer, an acceptance while its dispatcher is editing or withdrawing offline, and Back while the question is open.
- **A shared computer.** After a sign-out, or a session that ends with the question open, the next person was shown no price, by Back, in another tab or in a form.
- **Invitations.** An officer replacing or deleting an admin's invitation, the link of someone who's disabled, and an invited address as ADMIN_EMAIL.
- **Mail and the store.** Three letters that were queued with the relay down each arrived once after a kill, and were right across a change of the clocks. A second server on the same data, and a journal that's cut short, are refused with a reason. With 3,000 past sailings, the history's query took 18 ms, and its totals and all 6,000 mails added up.
