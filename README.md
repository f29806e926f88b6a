# Paid to Take the Next Ferry

An offer board for overbooked ferries. A loading officer posts a sailing and the meters of lane to free. Dispatchers name a sealed price for each truck that could wait. The app draws the cheapest set that frees enough, the officer accepts it, and each dispatcher is shown and mailed which of their trucks wait. [NOTES.md](NOTES.md) has the rules and the open questions.

## Starting it
It's written in Stet, and needs Node 22.15 or later to build.

    stet build
    ADMIN_EMAIL=you@example.com ADMIN_PASSWORD=… SMTP=log tmp/main

Open http://127.0.0.1:8080, sign in as that admin and post a sailing. In another browser, create an account to be a dispatcher. With `SMTP=log`, the code to join is printed and not mailed. Admins make people officers on the People screen, and can demote or disable each other. To let only invited dispatchers in, change share/joining.stet.

    stet run --watch        # serves it at http://127.0.0.1:8081, and shows each change that you save
    stet test --scripts     # runs the tests, some of them in Chromium
    stet prove              # proves the claims
    stet accept             # records the saved types, after they change

## What's proved
These hold for every call that returns. They take Stet's store and sign-in on trust.

- **The proposed set is made of the given offers, frees enough, and costs no more than any other set of them that does.** Its total and its excess are right. The app says that offers fall short just when all of them together do. (src/cheapest.stet, src/plan.stet)
- **The check before accepting passes the set that would be proposed now, and no other.** So every offer in a set that passes is still among the given ones, with the same revision, length and price. (src/plan.stet)
- **No mutation or job can break these rules** (src/state.stet):
  - Only an officer posts or changes a sailing, though one lapses by itself at its departure. Its route, times and note never change.
  - Once a sailing is decided or has departed, its outcome can't be changed, and nor can its offers.
  - Only its own dispatcher makes, changes or withdraws an offer. An officer can only set it aside. New terms always get a new revision.
- **Only three functions, and those rules, can look inside a saved offer.** Two give a caller only their own, and the third needs an officer's call. (src/main.stet, src/access.stet)

## What's checked on every change
The server refuses to save an accepted set that isn't the cheapest of the standing offers, one that has the officer's own offer in it, or a second standing offer of one plate on a sailing.

## What's only tested
- That the offers given to the proved functions are just the sailing's standing ones, and how a tie is settled.
- That no reply gives a dispatcher a rival's price, even indirectly. The tests change one price and compare every reply, before and after a set is accepted. Whether your own truck was chosen does tell you something about the other prices, as in any auction.
- Everything on the page, the mail, time zones, the limits on offers, boats that are posted twice, races between people, lost replies and restarts.

## Finding your way
- src/ is the server. Start at state.stet, which has the data and its rules, and access.stet, which says who may see what. routes.stet lists the files that the page calls.
- site/ is the page, which starts in site/src/app.stet. Both sides use share/.
- The page uses Stet's look, data tables, dialogs, toasts and combobox. A dispatcher's few trucks on one sailing are a plain list and not a data table, since each row turns into a form. The People screen keeps the starter's list.
- package.stet limits what the server and the page can access.

## Putting it online
For a hosting service, run `stet release --verify --target x86_64-linux-gnu` and then `stet deploy docker`, which adds a Dockerfile and out/backup. Ship everything in out/, and give it these settings. `stet doc DEPLOY BACKUPS` has the rest.
- HOST=0.0.0.0 serves other machines, and PORT is 8080 by default. HOSTS lists the names that people call it by, separated by commas, such as notes.example.com or a router's nas.lan or nas.fritz.box. The server refuses any other, apart from an address or a local name such as localhost.
- STET_BEHIND_PROXY=https says that a proxy in front of it handles TLS. With no proxy, as on a local network, set it to `none`. Passwords and cookies then travel unencrypted.
- DATA is the folder that it saves in, which has to be on a disk that lasts. After the first start, set DATA_THERE=1, so that it won't start empty if that disk is missing. Back it up with `out/backup --from FOLDER --to NEW_FOLDER`, and never with cp.
- ADMIN_EMAIL and ADMIN_PASSWORD add an admin. Use an address that's yours, since its mail can reset the password. If no admin can sign in, a new address adds another.
- SMTP is the mail relay's HOST:PORT, and SMTP_LOGIN is user:password@HOST if it needs a login. MAIL_FROM is the sender's address, and SITE_URL is where a mail's links lead.
