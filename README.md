# Paid to Take the Next Ferry

An offer board for overbooked ferries. A loading officer posts a sailing and the meters of lane to free. Dispatchers name a sealed price for each truck that could wait. The app draws the cheapest set that frees enough, the officer accepts it, and each dispatcher is shown and mailed which of their trucks wait. [NOTES.md](NOTES.md) has the rules and the limits.

An officer can give a posting a *spending limit*, which only officers see. If the offers fall short, or the cheapest set is over the limit, the app proposes a *part set*: the one that frees the most for the money that's left. Accepting it holds those trucks back for good, and the sailing stays open for the rest.

An officer can *set aside* a doubtful offer, and any officer can *put it back* while the sailing is open, unless its dispatcher has removed it or offered that truck again.

If a ferry is delayed, post it again with its new time. Two postings *overlap* if they have the same route and each departs before the other's next boat, and no truck is accepted on both. **A ferry that's delayed until its next boat's time, or later, can't be told from another boat,** so a truck that waits can be offered and paid again on it.

## Starting it
It's written in Stet, and needs Node 22.15 or later to build.

    stet build
    ADMIN_EMAIL=you@example.com ADMIN_PASSWORD=… SMTP=log tmp/main

Open http://127.0.0.1:8080, sign in as that admin and post a sailing. In another browser, create an account to be a dispatcher. With `SMTP=log`, the code to join is printed and not mailed. Admins make people officers on the People screen, and can demote or disable each other. To let only invited dispatchers in, change share/joining.stet.

    stet run --watch        # serves it at http://127.0.0.1:8081, and shows each change that you save
    stet test --scripts     # runs the tests, some of them in Chromium
    stet prove              # proves the claims
    stet accept             # records the saved types, after they change

## What's proved
These are about the server, and hold for every call that returns. They take Stet's store and sign-in on trust. An offer *stands* while its sailing is open and it isn't withdrawn, set aside or accepted.

- **The set that an officer is shown is made of the sailing's standing offers, with none twice, and fits what's left of the limit.** (src/desk.stet, src/board.stet)
  - If it frees the remaining meters, no other set of them does that for less.
  - Otherwise it's a part set, and no set that fits frees more, or as much for less. There's nothing to accept just when no truck fits.
  - A part set comes with a true reason and amount: all of the offers together fall short, or the cheapest set that's enough is over the limit.
  - The trucks that are marked as proposed are that set's, and those marked as waiting are the accepted ones. The total, the excess and the missing meters are right, for that set and for all that's been accepted.
  - This is proved all the way from the saved data to the reply that's sent for the officer's screen.
- **Accepting succeeds just when the sailing is open, the set is the one that would be proposed now, none of it is the officer's own, and no truck is in it twice or already waits on that posting or an overlapping one.** So each offer in it still stands, and hasn't changed since the officer saw it. That very set is saved, and it closes the sailing just if it's enough. This also holds for offers that an earlier release saved. (src/decisions.stet)
- **An offer that's put back stands again with the same dispatcher, plate, length, price and time of offering.** No other offer, sailing or limit changes, and a refusal changes none. It counts as changed, so a set from before it was set aside has to be looked at again. An officer can put it back just when all of these hold (src/vetting.stet):
  - It's set aside, it's as they saw it, and its sailing is open.
  - Its dispatcher isn't disabled or an officer, and isn't recorded as having seen that sailing's prices.
  - Its truck neither waits nor is on offer, there or on an overlapping posting.
- **Offering a truck again removes that dispatcher's set-aside offers of it, on that posting and the open ones that overlap it.** No other offer changes, and a refusal changes none. (src/offers.stet, src/replacing.stet)
- **A dispatcher and the ramp are told that a truck waits just when it does.** A truck waits if it's in an accepted set, even a part set, on that posting or an overlapping one. (src/waiting.stet, src/offers.stet, src/board.stet, src/history.stet, src/desk.stet)
  - For a dispatcher, that covers the sailing's screen, the board and their list of offers. The ramp's list has every dispatcher's trucks.
  - The mail is only tested. So is which boat each truck is told to wait for, and that the sailing's screen and the ramp's list don't count a truck twice.
- **No answer or refusal that a dispatcher gets about sailings or offers depends on a rival's price, or on a limit.** That covers the seven queries and three mutations listed in src/sealed_prices.stet, and their profile. It stops there:
  - An export that's added later isn't covered until it's listed. Nor are mail, timing, the routes for accounts, or the id of a new offer.
  - Once a set is accepted, which trucks were chosen and the meters that remain do tell you something about the prices and the limit, as in any auction.
  - Offering a plate tells you whether it's already on offer, or already waits.
- **Disabling someone, or making them an officer, leaves them no standing offer on an open sailing.** That they can't make one just afterward is only tested. (src/people.stet)
- **The officers' board, a sailing's offers and the history are only sent to someone who is still an officer, and isn't disabled, once the prices have been read.** That the list of people and the mutations are refused too is only tested. (src/access.stet, src/board.stet, src/desk.stet, src/history.stet)
- **Someone who stops being an officer can't offer on a sailing that was open then.** It's proved that a demotion records those sailings, and that no offer of theirs is then made or put back on one. Telling which changes of role are demotions is only tested, and so is that the record lasts. (src/people.stet, src/main.stet, src/state.stet)
- **No mutation or job can break these rules** (src/state.stet). They're about each change, so they don't cover rows that another release saved.
  - Only an officer posts or changes a sailing or its limit, though one lapses by itself at its departure. Its route, times and note never change.
  - Once a sailing has closed or departed, its outcome can't be changed, and nor can its limit or its offers.
  - An accepted set stays accepted, and its offers never change. So each truck is owed what it asked.
  - No set is accepted, and no limit is set, that leaves more owed on a posting than its limit.
  - Only its own dispatcher makes, changes or withdraws an offer. An officer can only set it aside or put it back, and only an officer can do either. A new length or price always counts as a change, even if it's changed back.
  - An accepted set is the cheapest that's enough, or else the best part set, as above. A part set's meters are saved as its trucks' total. None of it is the offer of the officer who accepts it.
  - A boat isn't posted while it's taking offers.
  - A truck isn't offered, or its offer put back, while it's on offer on that posting or an open one that overlaps it, or waits on one that does.
  - A new offer leaves its dispatcher no other of that truck, on that posting or an open one that overlaps it. So there's none to put back at an old price.
- **Only two functions, and those rules, can read a saved offer.** One gives a caller only their own, and the other needs an officer's call. That doesn't cover copies: the store's indexes have each offer's sailing and plate, and a mail that's waiting to go has its dispatcher's prices. (src/main.stet, src/access.stet)

src/meaning.stet says what the claims mean by a standing offer, the cheapest set, a part set and what's owed, from the saved rows alone. But the claims rely on the code to tell when two plates, two ports or two boats are the same, and that's only tested. Which times overlap is proved.

These rules know a person by their account, a truck by its plate, and a boat by its ports and departure time. So they don't stop an officer who has a second account, or a made-up plate. NOTES.md has those limits.

## What's checked on every change
These aren't proved, but the server refuses to save a change that breaks one.
- No truck is accepted on two postings that overlap, or twice on one. Accept is proved to refuse such a set, and this check also covers any mutation that's added later.
- A posting's total meters stay above what its part sets have freed.
- Only an officer sets someone else's name, or changes the record of a former officer.

## What's only tested
- How a tie is settled, what the mail says, that putting an offer back mails nobody, and that valid offers, changes, postings and limits are let through. src/model.tests compares the server with a plain model on generated steps.
- That the server starts on data with a truck offered or paid twice, and that a refusal names the right plate.
- That the last mail about a truck is true, and that no subject seems to take back an earlier one, even when the relay is slow or down, and that plates and ports are the same just if they read the same.
- That a price stays sealed through a whole sailing. The tests play it twice with one price changed, and compare every reply: for a price that's new, changed, set aside, put back or withdrawn, and a sailing that's accepted, called off, lapses or is posted again.
- That no mail, screen or printout gives a limit away, that an open dialog doesn't change the printout, and that a limit given when posting is saved.
- That data from before limits and part sets opens, and shows what it did, and that an offer which was set aside there can be put back.
- That a plate is drawn in one piece. test/plates.py measures each of its characters in Chromium, on every screen and the printout, and needs Python 3.10 or later.
- Everything on the page, including the printout. Also the dispatchers' names in an officer's lists, each accepted set's own line there, the remaining meters that a dispatcher is shown, the totals in the officers' history, time zones, the limits on offers, races between people, lost replies and restarts.

## Finding your way
- src/ is the server. Start at state.stet, which has the data and its rules, and access.stet, which says who may see what. routes.stet lists the files that the page calls.
- site/ is the page, which starts in site/src/app.stet. Both sides use share/.
- The page uses Stet's look, data tables, dialogs, toasts and combobox. A dispatcher's few trucks on one sailing are a plain list and not a data table, since each row turns into a form. The People screen keeps the starter's list.
- package.stet limits what the server and the page can access.

## Putting it online
For a hosting service, run `stet release --verify --target x86_64-linux-gnu` and then `stet deploy docker`, which adds a Dockerfile and out/backup. Ship everything in out/, and give it these settings. `stet doc DEPLOY BACKUPS` has the rest.
- HOST=0.0.0.0 serves other machines, and PORT is 8080 by default. HOSTS lists the names that people call it by, separated by commas, such as notes.example.com or a router's nas.lan or nas.fritz.box. The server refuses any other, apart from an address or a local name such as localhost.
- STET_BEHIND_PROXY=https says that a proxy in front of it handles TLS. With no proxy, as on a local network, set it to `none`. Passwords and cookies then travel unencrypted.
- DATA is the folder that it saves in, which has to be on a disk that lasts. After the first start, set DATA_THERE=1, so that it won't start empty if that disk is missing. Back it up with `out/backup --from FOLDER --to NEW_FOLDER`, and never with cp.
- Once an officer has been made a dispatcher, a limit has been set or a part set has been accepted, a release from before those won't start on the data (`stet doc STORE-MIGRATIONS.back`).
- ADMIN_EMAIL and ADMIN_PASSWORD add an admin. Use an address that's yours, since its mail can reset the password. If no admin can sign in, a new address adds another.
- SMTP is the mail relay's HOST:PORT, and SMTP_LOGIN is user:password@HOST if it needs a login. MAIL_FROM is the sender's address, and SITE_URL is where a mail's links lead.
