# Paid to Take the Next Ferry

This is an offer board for overbooked ferries. A loading officer posts a sailing, with the meters of lane that have to be freed. Freight dispatchers name a sealed price for each truck that could wait for the next boat. The app proposes the cheapest set of trucks that frees enough, the officer accepts it, and each dispatcher sees which of their trucks wait. It records what's owed, in euros, and pays nobody.

## Try it
The app is written in Stet, and needs Node 22.15 or later to build. These commands build it and start it with one admin, who is also a loading officer. It saves in the folder data/, and prints its mail in the terminal.

    stet build
    ADMIN_EMAIL=admin@example.com ADMIN_PASSWORD=only-for-trying SMTP=log tmp/main

1. Open http://127.0.0.1:8080, and sign in with that address and password.
2. Press **Post a sailing**. Enter Hirtshals to Larvik, leaving tomorrow at 14:00, with the next boat tomorrow at 18:30 and 30 meters of lane to free. Press **Post to the board**.
3. Open the same address in a private window, and press **Create an account**. Enter ann@example.com, the name Ann and the same password, and press **Join**. Copy the code from the mail in the terminal, and press **Join** again.
4. As Ann, open the sailing, and enter each of these trucks with **Offer to wait**.

   | Plate | Length (m) | Price (€) |
   |-|-|-|
   | AN 1 | 25 | 250 |
   | AN 2 | 17 | 200 |
   | AN 3 | 15 | 210 |

5. Go back to the officer's window, and reload it. (It follows the offers by itself, but if the set changes while it's showing, the first try at accepting is stopped.) The cheapest set is AN 2 and AN 3, which cost **€410** and free **32 m**, with an excess of **2 m**. AN 1 asks the least per meter, but a set with it would cost at least €450.
6. Press **Accept this set**, and then **Accept**. Ann's screen now says "AN 2 and AN 3 will wait for the next boat" and "You're owed €410." Her mail is in the terminal, and the officer can print the list of trucks for the ramp.

## What else an officer can do
- **Limit the spending** on a posting. Only officers see the limit.
- **Accept a part set.** If the offers fall short, or the cheapest set is over the limit, the app proposes the set that frees the most for the money that's left. Accepting it holds those trucks back for good, and the sailing stays open for the rest.
- **Set a doubtful offer aside.** Any officer can put it back while the sailing is open, unless its dispatcher has removed it or offered that truck again.
- **Post a delayed ferry again,** with its new time. Two postings *overlap* if they have the same route and each departs before the other's next boat, and no truck is accepted on both.
- **Invite and disable dispatchers** on the People screen, where an admin also makes people officers. Anyone may join as a dispatcher, unless you change share/joining.stet.

[NOTES.md](NOTES.md) has the full rules.

## Known limits
- **A ferry that's delayed until its next boat's time, or later, can't be told from another boat.** A truck that waits can then be offered and paid again on it.
- The app knows a person by their account, a truck by its plate, and a boat by its ports and departure time. So it can't detect an officer's second account or a made-up plate, and another name for a port makes it another boat.
- Ports that differ only in a Devanagari or Thai vowel sign count as one.
- The arrow between two Arabic ports points backward, and an invisible character in a name can turn the text after it around, even on the ramp's printout.
- My offers and History are searched by the reader's date, and not the port's.
- A wrong date for the next boat can't be mended once a set is accepted.
- An officer isn't told when a mail hasn't gone.
- An address can have a lookalike domain, so two accounts can seem to have the same one.
- An offer that keeps changing can only be stopped by disabling its account.
- Someone who was invited as an officer by mistake counts as a former officer, and can't offer on the sailings that were open when that was corrected.

## What's proved
These guarantees are about the server, and hold for every call that returns. They take Stet's store and sign-in on trust. An offer *stands* while its sailing is open and it hasn't been withdrawn, set aside or accepted.

- **The officer is shown the cheapest set.** It's made of standing offers, with none twice, and no other such set frees the remaining meters for less. If none that's enough fits the limit, they're told the true reason and amount, and are shown the part set that frees the most within the limit, for the least money. There's nothing to accept only when no truck fits. The reply for their screen marks the right trucks, and has the right total, excess and missing meters, both for that set and for all that's been accepted. (src/desk.stet, src/board.stet)
- **Only the set that the officer saw is accepted.** Accepting succeeds just when the sailing is open, that set would still be proposed, none of it is the officer's own, and no truck is in it twice or already waits on that posting or an overlapping one. So a set with a withdrawn or changed offer is refused, even if the offer was changed back. The set closes the sailing just if it's enough. This also holds for offers that an earlier release saved. (src/decisions.stet)
- **No acceptance or new limit leaves more owed on a posting than its limit.** (src/state.stet)
- **What's been agreed stays.** An accepted set and its offers never change, so each truck is owed what it asked. A sailing's route, times and note never change either. Once it has closed or departed, nor do its outcome, its limit or its offers. (src/state.stet)
- **Each person can only do their own part.** Only an officer posts or changes a sailing or its limit, though one lapses by itself as it departs. Only its dispatcher makes, changes or withdraws an offer, and only an officer sets one aside or puts it back. (src/state.stet)
- **Nothing is put on offer twice.** A boat isn't posted while it's taking offers. A truck isn't offered while it waits or has a standing offer, on that posting or an overlapping one. (src/state.stet)
- **An offer is put back as its dispatcher left it,** and no other offer, sailing or limit changes. That succeeds just when it's set aside and as the officer saw it, its sailing is open, its truck is free to be offered, and its dispatcher isn't disabled, an officer or recorded as having seen that sailing's prices. (src/vetting.stet)
- **A new offer leaves no old price to put back.** It removes that dispatcher's set-aside offers of the truck, on that posting and the open ones that overlap it. No other offer changes, and a refusal changes none. (src/offers.stet)
- **A dispatcher and the ramp are told that a truck waits just when it does,** which is when it has been accepted on that posting or an overlapping one. For a dispatcher, that covers the sailing's screen, the board and their list of offers. (src/waiting.stet, src/board.stet, src/offers.stet, src/history.stet)
- **No answer or refusal that a dispatcher gets about sailings or offers depends on a rival's price, or on a limit.** That covers the calls listed in src/sealed_prices.stet, and not mail, timing, the routes for accounts or the id of a new offer. As in any auction, the trucks that were accepted and the meters that remain do tell something about both. Offering a plate also tells whether it's already on offer, or waits.
- **A saved offer is only read for its dispatcher, an officer or the store's own rules.** That doesn't cover copies, such as the plates in the store's indexes or the prices in a mail that's waiting to go. The officers' board, a sailing's offers and the history are only sent to someone who is still an officer, and isn't disabled, once the prices have been read. (src/main.stet, src/access.stet)
- **Disabling a dispatcher, or making them an officer, leaves them no standing offer.** (src/people.stet)
- **Someone who stops being an officer can't offer on a sailing that was open then.** A demotion records those sailings, and no offer of theirs is made or put back on one that's recorded. (src/people.stet, src/state.stet)

The guarantees in src/state.stet are about each change that this release makes, so they say nothing of rows that another release saved. All of them rely on the code to tell when two plates, two ports or two boats are the same. That's only tested, and has the known limits above. Which times overlap is proved.

## What's checked on every change
These rules aren't proved, but the server refuses to save a change that breaks one.
- No truck is accepted twice on one posting, or on two that overlap, even by a mutation that's added later.
- A posting's total meters stay above what its part sets have freed.
- Only an officer sets someone else's name, or changes the record of a former officer.

## What's only tested
- **The page is only tested,** including the printouts, and that each plate is drawn in one piece.
- **So is the mail:** what it says, who gets it, and that a late one is still true and doesn't seem to take back an earlier one.
- **So are some of the details that people are sent.** Those are the dispatchers' names, each accepted set's own line, the history's totals, the remaining meters that a dispatcher sees, which boat each truck waits for, and that a sailing's screen and the ramp's list don't count a truck twice.
- **Tests show that valid offers, changes, postings and limits are let through and saved,** and how a tie is settled. src/model.tests compares the server with a plain model on generated steps. Other tests cover time zones, the limits on offers, and the plate that a refusal names.
- **Tests show that a price stays sealed through a whole sailing,** by playing it twice with one price changed and comparing every reply. They also show that no mail, screen or printout gives a limit away.
- **Tests show that a change of role takes effect at once.** An offer that's on its way as its dispatcher is disabled or promoted doesn't stand, and a former officer's mutation or request for the list of people is refused. They also cover which changes of role are demotions, and that the record of one lasts.
- **Tests cover races between people, lost replies and restarts,** and data and queued mail from earlier releases, even with a truck that was offered or paid twice.

## Working on it
    stet run --watch        # serves it at http://127.0.0.1:8081, and shows each change that you save
    stet test --scripts     # runs the tests, some of them in Chromium and one with Python 3.10 or later
    stet prove              # proves the claims
    stet accept             # records the saved types, after they change

- src/ is the server. Start at state.stet, which has the data and lists its rules, and access.stet, which says who may see what. routes.stet lists the files that the page calls, and meaning.stet defines the words that the claims use.
- site/ is the page, which starts in site/src/app.stet. Both sides use share/.
- The page uses Stet's look, data tables, dialogs, toasts and combobox. A dispatcher's few trucks on one sailing are a plain list and not a data table, since each row turns into a form. The People screen keeps the starter's list.
- package.stet limits what the server and the page can access.
- test/play.sh opens the built page in Chromium. It starts the browser through scripts/chromium.sh, which says why.
- [AGENTS.md](AGENTS.md) says what to watch for when you change something.

## Putting it online
For a hosting service, run `stet release --verify --target x86_64-linux-gnu` and then `stet deploy docker`, which adds a Dockerfile and out/backup. Ship everything in out/, and give it these settings. `stet doc DEPLOY BACKUPS` has the rest.
- HOST=0.0.0.0 serves other machines, and PORT is 8080 by default. HOSTS lists the names that people call it by, separated by commas, such as notes.example.com or a router's nas.lan or nas.fritz.box. The server refuses any other, apart from an address or a local name such as localhost.
- STET_BEHIND_PROXY=https says that a proxy in front of it handles TLS. With no proxy, as on a local network, set it to `none`. Passwords and cookies then travel unencrypted.
- DATA is the folder that it saves in, which has to be on a disk that lasts. After the first start, set DATA_THERE=1, so that it won't start empty if that disk is missing. Back it up with `out/backup --from FOLDER --to NEW_FOLDER`, and never with cp.
- Once an officer has been made a dispatcher, a limit has been set or a part set has been accepted, a release from before those won't start on the data (`stet doc STORE-MIGRATIONS.back`).
- ADMIN_EMAIL and ADMIN_PASSWORD add an admin. Use an address that's yours, since its mail can reset the password. If no admin can sign in, a new address adds another.
- SMTP is the mail relay's HOST:PORT, and SMTP_LOGIN is user:password@HOST if it needs a login. MAIL_FROM is the sender's address, and SITE_URL is where a mail's links lead.
