# Harga Jujur

"Honest price" is a sale board for an Indonesian marketplace. Sellers list items, record prices and draft offers, and a campaign manager approves each for the goods and the badge that they see. Each offer stays hidden until it opens, and its badge is then measured from the lowest price that shoppers were shown in the thirty days before. If that badge is larger than was approved, the offer goes back for review. Anyone can browse the board and see an item's price chart, and members can keep a watchlist. It doesn't take orders.

A seller who mistypes a price has ten minutes to undo it. It stays in the history, and counts toward the thirty days' lowest, since shoppers were shown it, but brings no "Price raised" warning. The ten minutes go by the server's clock, so setting that back can bring Undo back.

An offer has the warning "Details changed" if its item's kind or description changed in the thirty days before it opens. Nobody can tell a corrected word from different goods, so every change brings that warning, and none alters the badge. An earlier change brings none, and nor does one that an older release saved without a date.

A manager can also run a campaign, with fixed times and a least discount. Sellers enter any number of items from one screen, managers approve or send back many offers in one press, and shoppers browse the campaign on a page of its own.

    ADMIN_EMAIL=you@example.com ADMIN_PASSWORD=a-long-password stet run --watch

Open http://127.0.0.1:8081, create an account with the code that the server prints, and choose Sell to open a shop. Sign in as the admin to review offers, to set up a sale under Campaigns, and to appoint managers under People. Admins can demote or disable each other. The server also starts with no settings, but then has nobody to approve offers. The tests and `--watch` need Node 22.15 or later, and one test script needs Python 3.

    stet prove --thorough
    stet test --thorough --scripts

Any member may open a shop. It can't have another's name, or a Cyrillic or Greek letter in its own, but other near names get through, such as "Toko Sarl" or "Toko Sari." beside "Toko Sari", or one with a look-alike letter from another script. A new shop, city, item or campaign name needs something visible, and can't have an invisible direction mark.

NOTES.md has the rules, and the open questions.

## What's proved
These are about what the server saves and sends. That the page shows what it's sent, and sends what was shown, typed or ticked, is only tested.

Badges and prices:
- **A badge is the true reduction, rounded down.** It's measured from the lowest price that the item's history has in the thirty days before the offer opened, so a shopper saves at least that much on any price from those days. Goods that are listed again under another name are a new item, with no history.
- **The board, an item's page and a watchlist get the latest price and sale in the item's history,** even if the clock is set back, and an item's page gets the whole history. A sale is marked as a new listing's if, and only if, it opened within thirty days of the item's first price. Which items the board and a watchlist include is only tested.
- **No recorded price is ever changed, removed or backdated.** Only its seller sets an item's regular price, and an item keeps its name and its shop.
- **Only its seller can undo an item's price change, only the latest, and only for ten minutes.** An undo or a first price can't be undone. Otherwise Undo is offered for that long, if the item is on the board, and goes through unless the old price isn't above a running offer's, or the server's clock is behind.
- **Undo puts back exactly the regular price from before that change, or is refused and changes nothing.** That's the price that it named. It leaves a running offer as it is.

Offers:
- **Only its seller drafts, revises, submits or cancels an offer. Only a manager who has no shop approves it or sends it back. Only those two can end it early.** That these go through for the right person is only tested. A manager can also cancel an offer by taking its item off the board, or calling its campaign off.
- **An offer opens only on the terms that were approved, and only once.** It never opens early, on an item that's off the board, or while another on the item is running. The server only gives up on an approved offer that's due and can't open. That it opens one on time is only tested.
- **An offer never opens with a larger badge than was approved,** unless an older release saved its approval without a badge. It only goes back for review by itself if it's due and its badge has grown.
- **An item keeps its kind and description while an offer on it is awaiting review, approved or running.** That they can change at other times is only tested.
- **An offer that opens has "Details changed" if, and only if, its item's kind or description changed since its thirty days began,** with the date of the latest change. That leaves out changes that an older release saved. The proof is of the dates that are saved, and of the warning that a sale's date gives. That each screen has it, and that a forecast does, are only tested.
- **An approval is for the terms, badge, kind and description that the manager's page sent.** It's refused if the terms, kind or description have changed since. That it's refused if the item's prices have changed is only tested.
- **An opened offer keeps its terms and its badge, and can only be cut short.** The offer and the item's public history always agree on its sale.
- **An offer's status is only "Running" while shoppers are sent its sale,** even if the clock is set back. That it's always "Running" then, that each screen has that status, and which entry the screen for entering picks, are only tested.

Campaigns:
- **A sale that has a campaign's name has a true badge of at least its least discount, isn't a new listing's, and opens and closes within its times.** None opens once the campaign has been called off. A card or an item's page names only its running sale's campaign, and a campaign's page gets only its running entries. That it gets all of them is only tested.
- **Only a manager who has no shop sets a campaign up or calls it off, and nobody edits it.** It can only be called off before its opening time, and that's for good.
- **An entry keeps its campaign and that one's times, isn't made, revised or submitted from the deadline on, and is never approved for a badge under the least discount.** That it's refused at submission for a low forecast is only tested.
- **Entering many items only adds entries that await review, on the seller's own items.** That they're for just the ticked items, at the prices that were typed, is only tested.
- **Approving or sending back many offers changes only the ticked ones, on the terms that the page sent.** All the rules above hold for a batch of entries or decisions, and a refusal saves nothing for its item. That the rest go through, in order, and that the list of refusals is right, are only tested.
- **The highest price that qualifies is exact, for a given 30-day low and least discount.** That a seller's screen gets it for the right low and discount is only tested.

Secrets. An offer is hidden from everyone but its seller and the managers who have no shop, and only its seller sees a draft or a canceled one. Once it opens, its sale is public:
- **Until an offer opens, nothing that's done to it changes the public shops, items, prices or campaigns.** Nor can a history gain a line that only repeats the last, which would hint at something hidden.
- **Nothing that a screen is sent depends on an offer that's hidden from its reader, or on someone else's watchlist.** That covers the board with any search, order or page, an item's page, the campaigns, the watchlist, and a seller's and a manager's screens. It leaves out the list of people, and any new query until it's added to src/secrecy.stet. A manager can still tell from a gap in an item's offer numbers that there's a draft or a canceled one.
- **Trying to act on a hidden offer is refused just as if there were no such offer.** Nor does anyone learn of one by drafting or entering on another's item, or by trying a manager's batch. The proof leaves out a hidden offer in a real manager's batch, and the answers to all other changes.
- **No route can read an offer that's hidden from its caller,** even a route that's added later. Any of the server's code can still look up an offer's item and number and, once it's approved, its opening time.
- **Only its owner changes a watchlist.**

Accounts:
- **A manager can't open a shop, and nobody who has a shop can list or manage other people's accounts.**
- **No shop opens with a name in which a Cyrillic or Greek letter is found.** Finding them is only tested, on every such letter.
- **No new shop, city, item or campaign has a name in which a direction mark is found, or nothing visible is.** Finding those is only tested, on every direction mark and every character that's known to have no ink. So is that other names are accepted, and that older ones keep working.

These rules aren't proved, but are checked as each change is saved: a seller isn't made a manager, only a manager or an admin sets someone else's name, a new shop's name is free, so is a new campaign's, and no submission takes a shop over 500 offers awaiting review. A name that counts as free can still look just like another, as REVIEWS.md shows.

The proved rules about saved data hold for every route and job, and are also checked as each change is saved. Some proofs rely on the rows being valid, as src/validity.stet defines it. Every change is proved to keep them so, and the rows that a new build finds are checked as it starts. That check doesn't work out old badges again.

The proofs trust Stet's store and its sign-in. They say nothing about a call that panics, or how long a reply takes.

## What's only tested
All that the page shows, including the charts, the drawing of a badge and the links in the navigation. So are forecasts of a badge, the warnings about a raised price (and that they leave out an undone change), a short history, a badge that has grown or an entry that falls short, which campaigns are announced, that no price change holds off Send back, an item's trend and recent low, searching and sorting, which names count as the same, the limits on an offer's terms, and the rest of accounts. Scenes try stale screens, people acting at once, lost replies, crashes, outages, a clock that's set back, and strangers who call the server directly.

- src/offer.tests has a seller, a manager, a rival and a shopper try every step on an offer in each phase.
- src/main.tests plays generated months of prices, undos, changes of details, offers and campaigns, and compares each price, badge and "Details changed" with a shopper's diary.
- src/secrecy.tests plays scenes with a secret and without it, and compares what outsiders are sent by every route but the one that sets a forgotten password. In one, they try every step with an exact guess at each of six offers, from a draft to a running one.
- src/batches.tests decides generated batches of offers, and compares them with the same decisions made singly.
- src/outlook.tests checks the quick forecasts and warnings in a list of offers against those from the whole history.
- src/late_approvals.tests checks an overdue offer's forecast at every second as its low prices become thirty days old, and that it opens as it was shown.
- src/statuses.tests compares an offer's status between screens, after generated steps on entries and steps of the clock.
- slow/upgrade.py starts the built server on an older release's data. It takes a few minutes, so run it by hand, after `stet build`.
- test/large_board.py runs the built server with 1,000 items, and with one that has 1,000 offers and 4,000 prices, and enters them all in a campaign. slow/large_board.sh does that with 3,000 items and 20,000 prices, and is run by hand too. The board reads every item for each request, a submission counts through all of its shop's offers, and a manager's page fetches every submitted offer, so a far larger marketplace would need more indexes and paging.

## Reading the code
- share/ has the arithmetic, which the server and the page both use. Start at history.stet.
- src/ is the server. catalog.stet is the public data and offer.stet the private, and sales.stet is the only way from one to the other. state.stet has the rules for every change, and access.stet says who may see and do what. A campaign is public, so it's in the Catalog, and an entry is an offer that names one.
- site/ is the page, which starts in site/src/app.stet.

The page uses Stet's look, data tables, pagination, dialogs, menus, tabs, toasts, tooltips and icons. The chart is our own, since Stet has no part for one. We left out these:
- `uploads`. An item has a picture for its kind, and no photo, because this copy of Stet can't remove the location from a seller's photo.
- A toast for Undo, which has to be there after a reload and on other devices, so it's a card under the price form.
- `combobox`. There are only 21 kinds of item, which a plain select shows in groups. The desk's two choices are plain selects too, since they list only the campaigns and shops that have an offer there, and aren't part of a form.
- The data table's own checkboxes. Its selection is cleared by a search, and drops a row that has gone, but a manager has to be told about a ticked offer that was withdrawn.

## Putting it online
Stet's pages are experimental.

For a hosting service, run `stet release --verify --target x86_64-linux-gnu` and then `stet deploy docker`, which adds a Dockerfile and out/backup. Ship everything in out/, and give it these settings. `stet doc DEPLOY BACKUPS` has the rest.
- HOST=0.0.0.0 serves other machines, and PORT is 8080 by default. HOSTS lists the names that people call it by, separated by commas, such as notes.example.com or a router's nas.lan or nas.fritz.box. The server refuses any other, apart from an address or a local name such as localhost.
- STET_BEHIND_PROXY=https says that a proxy in front of it handles TLS. With no proxy, as on a local network, set it to `none`. Passwords and cookies then travel unencrypted.
- DATA is the folder that it saves in, which has to be on a disk that lasts. After the first start, set DATA_THERE=1, so that it won't start empty if that disk is missing. Back it up with `out/backup --from FOLDER --to NEW_FOLDER`, and never with cp.
- ADMIN_EMAIL and ADMIN_PASSWORD add an admin. Use an address that's yours, since its mail can reset the password. If no admin can sign in, a new address adds another.
- SMTP is the mail relay's HOST:PORT, and SMTP_LOGIN is user:password@HOST if it needs a login. MAIL_FROM is the sender's address, and SITE_URL is where a mail's links lead.
