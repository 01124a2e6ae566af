# Harga Jujur

"Honest price" is a sale board for an Indonesian marketplace. Sellers list items, record prices and draft offers, and a campaign manager approves them. Each offer stays hidden until it opens, and its badge is then measured from the lowest price that shoppers were shown in the thirty days before. Anyone can browse the board and see an item's price chart, and members can keep a watchlist. It doesn't take orders.

    ADMIN_EMAIL=you@example.com ADMIN_PASSWORD=a-long-password stet run --watch

Open http://127.0.0.1:8081, create an account with the code that the server prints, and choose Sell to open a shop. Sign in as the admin to review offers, and to appoint managers under People. Admins can demote or disable each other. The server also starts with no settings, but then has nobody to approve offers. The tests and `--watch` need Node 22.15 or later, and one test script needs Python 3.

    stet prove --thorough
    stet test --thorough --scripts

NOTES.md has the rules, and the open questions.

## What's proved
- **A badge is the true reduction, rounded down.** Whatever price an item's history shows in the thirty days before an offer, a shopper saves at least what the badge says. One point more would overstate the saving on the lowest of them. Every offer that opens is measured in that way. Fetching an item's history from the store, and putting the right sale on the screen, are only tested.
- **No recorded price is ever changed, removed or backdated.** Only its seller sets an item's regular price or an offer's terms, and an item keeps its name and its shop.
- **An offer opens only on the terms that were approved,** by a manager who has no shop. It never opens early, or while another on the item is running. That an approved offer does open, and closes on time, is only tested.
- **Adding or changing an offer that hasn't opened makes no difference to the board,** with any search, order or page, **or to an item's public prices and history.**
- **Only its seller, or a manager who has no shop, can read a saved offer,** and only the seller can read a draft. That leaves out an offer's key and, once it's approved, its opening time, which any of the server's code can look up. So that the other routes don't hint at one is only tested.
- **Only its owner changes a watchlist.** That nobody else can see it is only tested.

The proofs trust Stet's store, and say nothing about how long a reply takes.

## What's only tested
All that the page shows, including the charts. So are forecasts of a badge, the warnings about a raised price or a short history, searching and sorting, the limits on an offer's terms, and accounts. Scenes try stale screens, people acting at once, lost replies, crashes, outages, a clock that's set back, and strangers who call the server directly.

The secrecy tests play a scene with a hidden offer and without it, and compare what outsiders are sent. They can't make up calls that approve, send back or end an offer, so they try one guess at each. test/large_board.py runs the built server with 3,000 items. The board reads every item for each request, and a manager's page fetches every submitted offer, so a far larger marketplace would need more indexes and paging.

## Reading the code
- share/ has the arithmetic, which the server and the page both use. Start at history.stet.
- src/ is the server. catalog.stet is the public data and offer.stet the private, and sales.stet is the only way from one to the other. state.stet has the rules for every change, and access.stet says who may see and do what.
- site/ is the page, which starts in site/src/app.stet.

The page uses Stet's look, data tables, pagination, dialogs, menus, tabs, toasts, tooltips and icons. The chart is our own, since Stet has no part for one. We left out two parts:
- `uploads`. An item has a picture for its kind, and no photo, because this copy of Stet can't remove the location from a seller's photo.
- `combobox`. There are only 21 kinds of item, which a plain select shows in groups.

## Putting it online
Stet's pages are experimental.

For a hosting service, run `stet release --verify --target x86_64-linux-gnu` and then `stet deploy docker`, which adds a Dockerfile and out/backup. Ship everything in out/, and give it these settings. `stet doc DEPLOY BACKUPS` has the rest.
- HOST=0.0.0.0 serves other machines, and PORT is 8080 by default. HOSTS lists the names that people call it by, separated by commas, such as notes.example.com or a router's nas.lan or nas.fritz.box. The server refuses any other, apart from an address or a local name such as localhost.
- STET_BEHIND_PROXY=https says that a proxy in front of it handles TLS. With no proxy, as on a local network, set it to `none`. Passwords and cookies then travel unencrypted.
- DATA is the folder that it saves in, which has to be on a disk that lasts. After the first start, set DATA_THERE=1, so that it won't start empty if that disk is missing. Back it up with `out/backup --from FOLDER --to NEW_FOLDER`, and never with cp.
- ADMIN_EMAIL and ADMIN_PASSWORD add an admin. Use an address that's yours, since its mail can reset the password. If no admin can sign in, a new address adds another.
- SMTP is the mail relay's HOST:PORT, and SMTP_LOGIN is user:password@HOST if it needs a login. MAIL_FROM is the sender's address, and SITE_URL is where a mail's links lead.
