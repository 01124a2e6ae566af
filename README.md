# Harga Jujur

Harga Jujur, or "honest price", is a sale board for an Indonesian marketplace. It stops a seller from making a discount look larger by raising the price just before a sale.

Sellers list items, record their prices and draft offers. A campaign manager approves each offer, which stays hidden until it opens. Its badge, such as "20% off", is then measured from the lowest price that shoppers were shown in the thirty days before. Anyone can browse the board and see an item's price chart, and members can keep a watchlist. The board doesn't take orders.

A manager can also run a campaign, which is a sale with fixed times and a least discount. Sellers enter many items in it at once, and each of those offers is called an entry. Shoppers browse the campaign on a page of its own.

NOTES.md has the rules in full.

## Running it
You need Stet, and Node 22.15 or later. This example takes about ten minutes.

1. Start the server from the project's folder, and wait until it prints the address to open. It saves its data in data/, and prints each mail instead of sending it.

       ADMIN_EMAIL=admin@example.com ADMIN_PASSWORD=a-long-password stet run --watch

2. Open http://127.0.0.1:8081, and choose **Sell** and then **Create an account**. Give the email address sari@example.com, a name and a password, and press **Join**. Enter the code that the server prints, and press **Join** again.
3. Give the shop name Toko Sari and the city Solo, and press **Open my shop**.
4. Press **List an item**, give the name Lampu and the price 100.000, and press **List it**.
5. A minute later, change its regular price to 150.000. Press **Record price**, and then **Record it**.
6. Press **Draft an offer**, and give the price 80.000. Set its opening to five minutes from now in Western Indonesian Time (WIB), which the command `TZ=WIB-7 date` shows. Press **Save draft**, and then **Submit for review**.
7. Press **Sign out**, and sign in as admin@example.com with the password from step 1. Choose **Review** and then **Lampu**, and press **Approve**.
8. Press **Sign out** again, to see the board as a shopper does. Lampu costs Rp 150.000, and there's no sign of an offer.
9. Wait for the opening time. Lampu now costs Rp 80.000, with "20% off", "New listing" and "Lowest since listed Rp 100.000". The raise hasn't made the badge any larger. Choose **Lampu** to see its chart, and the warnings "Price raised" and "Short history".

The admin can also set up a sale under Campaigns, and appoint managers under People. The server starts without those two settings too, but then has nobody to approve offers.

These commands check the proofs and run the tests. One of the tests' scripts needs Python 3.

    stet prove --thorough
    stet test --thorough --scripts

## What's proved
The proofs are about what the server saves and sends. The rules on saved data hold for every route and job, and are also checked as each change is saved. The next two sections say where the proofs stop.

Badges and prices:
- A badge is the true reduction, rounded down. It's measured from the lowest price that the item's history has in the thirty days before the offer opened.
- Each item on the board, on its own page or on a watchlist is sent with the latest price and sale in its history, even if the clock is set back. Its own page gets the whole history.
- A sale is marked as a new listing's if, and only if, it opened within thirty days of the item's first price.
- No recorded price is ever changed, removed or backdated. Only its seller sets an item's regular price, and an item keeps its name and its shop.
- Only its seller can undo an item's price change, only the latest, and only for ten minutes. An undo or a first price can't be undone.
- Undo is offered for those ten minutes while the item is on the board. It goes through if the old price is above any running offer's, and the clock isn't behind the item's last price.
- Undo puts back exactly the price that it named and leaves a running offer as it is, or else it changes nothing.

Offers:
- Only its seller drafts, revises, submits or cancels an offer. Only a manager who has no shop approves it or sends it back. Only those two can end it early.
- An approval is saved for the terms, badge, kind and description that the manager's page sent. It's refused if the terms, kind or description have changed since.
- An item keeps its kind and description while an offer on it is awaiting review, approved or running.
- An offer opens only on the terms that were approved, only once, and never with a larger badge than its approval has. It never opens early, on an item that's off the board, or while another on the item is running.
- The server only gives up on an approved offer that's due and can't open. It only returns one for review if it's due and its badge has grown.
- A sale is saved with the date of its item's latest change of kind or description. That date gives the warning "Details changed" if, and only if, it's no earlier than the start of the sale's thirty days.
- An opened offer keeps its terms and its badge, and can only be cut short. The offer and the item's public history always agree on its sale.
- An offer's status is only "Running" while shoppers are sent its sale, even if the clock is set back.

Campaigns:
- A sale that has a campaign's name has a true badge of at least its least discount, isn't a new listing's, and opens and closes within its times. None opens once the campaign has been called off.
- A card or an item's page names only its running sale's campaign, and a campaign's page gets only its running entries.
- Only a manager who has no shop sets a campaign up or calls it off, and nobody edits it. It can only be called off before its opening time, and that's for good.
- An entry keeps its campaign and that one's times. It isn't made, revised or submitted from the deadline on, and is never approved for a badge under the least discount.
- Entering many items only adds entries that await review, on the seller's own items. Approving or sending back many offers changes only the ticked ones, on the terms that the page sent. A refusal saves nothing for its item.
- The highest price that qualifies is exact, for a given 30-day low and least discount.

Secrets:
- No route can read an offer that's hidden from its caller, even a route that's added later. An offer is hidden from everyone but its seller and the managers who have no shop, and only its seller sees a draft or a canceled one. Once it opens, its sale is public.
- Until an offer opens, nothing that's done to it changes the public shops, items, prices or campaigns. Nor can a history gain a line that only repeats the last, which would hint at something hidden.
- Nothing that's sent for the board, an item's page, the campaigns, a watchlist, a shop or the managers' desk depends on an offer that's hidden from its reader, or on someone else's watchlist.
- A step on a hidden offer is refused just as if there were no such offer. Nor does anyone learn of one by drafting or entering on another's item, or by trying a manager's batch when they aren't a manager.
- Only its owner changes a watchlist.

Accounts and names:
- A manager can't open a shop, and nobody who has a shop can list or manage other people's accounts.
- No new shop, city, item or campaign has a name in which a direction mark is found, or nothing visible is. No new shop has one in which a Cyrillic or Greek letter is found.

### What the proofs leave out
- They trust Stet's store and its sign-in. They say nothing about a call that panics, or how long a reply takes.
- Some rely on the rows being valid, as src/validity.stet defines it. Every change is proved to keep them so, and a new build checks the rows that it finds. That check doesn't work out old badges again.
- A manager can also cancel an offer indirectly, by taking its item off the board or calling its campaign off.
- The proofs of secrecy don't cover the list of people, a hidden offer in a real manager's batch, the answers to other changes, or a new query until it's added to src/secrecy.stet. Any of the server's code can look up an offer's item and number and, once it's approved, its opening time.
- Five rules aren't proved, but are checked as each change is saved. A seller isn't made a manager. Only a manager or an admin sets someone else's name. A new shop's name is free, and so is a new campaign's. No submission takes a shop over 500 offers awaiting review.

## What's only tested
- All of the page is only tested. That includes its charts, badges and links, that it shows what it's sent, and that it sends what was shown, typed or ticked.
- Most of the proofs say what never happens. It's only tested that the right person's steps go through, that an offer opens on time and then reads "Running" on every screen, and that an item's details can change when no offer holds them.
- Forecasts are only tested, and so are the warnings and flags that each screen has, an item's trend and its recent low.
- It's only tested that an approval is refused once the item's prices have changed, that no price change holds off Send back, that an entry with a low forecast can't be submitted, and that an offer's terms keep to their limits.
- It's only tested which items the board, a watchlist and a campaign's page include, how they're searched and sorted, and which campaigns are announced.
- For the screen for entering, it's only tested that it has the right low, least discount and entry, and that just the ticked items are entered, at the prices that were typed. For any batch, it's only tested that the rest go through in order, and that the list of refusals is right.
- Finding direction marks, invisible characters and Cyrillic or Greek letters is only tested, on every such character that's known. So are which names count as the same, that other names are accepted, that older ones keep working, and the rest of accounts.

Most tests are scenes, which run the real page against the real server on a simulated network and clock. They try stale screens, people acting at once, lost replies, crashes, outages, a clock that's set back, and strangers who call the server directly. These tests go the furthest:
- src/main.tests plays generated months of trading, and compares each price, badge and "Details changed" with a shopper's diary.
- src/offer.tests has a seller, a manager, a rival and a shopper try every step on an offer in each phase.
- src/secrecy.tests plays scenes with a secret and without it, and compares what outsiders are sent. It covers every route but the one that sets a forgotten password.
- src/batches.tests compares generated batches of decisions with the same decisions made singly.
- src/outlook.tests compares the quick forecasts and warnings in a list of offers with those from the whole history.
- src/late_approvals.tests checks an overdue offer's forecast at every second, and that it opens as it was shown.
- src/statuses.tests compares an offer's status between screens, after generated steps on entries and of the clock.
- test/large_board.py runs the built server with 1,000 items, and with one that has 1,000 offers and 4,000 prices.

Two scripts take a few minutes, so run them by hand after `stet build`. slow/large_board.sh has 3,000 items and 20,000 prices, and slow/upgrade.py starts the server on an older release's data.

## Known limits
- **Near names get through.** "Toko Sarl" or "Toko Sari." can open beside "Toko Sari", and so can a name with a look-alike letter or accent. Goods that are listed again as "Kopi." are a new item, with no history. A person's own name may have direction marks, and so may an older shop's, city's, item's or campaign's.
- **"Details changed" can't tell a corrected word from different goods.** Every change in the thirty days brings it, and none alters the badge. An earlier change brings no warning, and nor does one that an older release saved without a date.
- **An undone price still counts.** A missing zero can put an item out of a campaign, and a watchlist can show an undone slip as a saving. A seller can also lower a raised price while a manager approves the offer with no flag, and then undo that.
- **Setting the server's clock back can bring things back.** Undo can return, and an offer that closed on time runs again unless its item has had a later price or offer. A campaign's announcement, its deadline and the managers' list of campaigns go by the clock too.
- **Three searches miss what their rows show.** They miss the prices and statuses on the screen for entering, the prices in a seller's Items, and "20%" in the managers' Campaigns. The link to a shop is a search too, so it can list a rival's items.
- **Two screens forget things.** The screen for entering loses its prices and ticks on a reload or Back. The managers' desk loses a batch's report if its tab is changed meanwhile.
- **Disabling an account doesn't undo what it began.** A seller's items stay on the board and their approved offers still open, and an admin's invitations still work.
- **Inviting someone again replaces their role** with the one in the form, which starts at "member".
- **A manager can tell that an item has a draft or a canceled offer,** from a gap in its offers' numbers.
- **An approval from an older release may have no badge saved,** and then opens with any.
- **A far larger marketplace would need more indexes and paging.** The board reads every item for each request, and a submission counts all of its shop's offers. The desk fetches every submitted offer, and one shop can keep adding offers that close unreviewed.

## Putting it online
Stet's pages are experimental.

For a hosting service, run `stet release --verify --target x86_64-linux-gnu` and then `stet deploy docker`, which adds a Dockerfile and out/backup. Ship everything in out/, and give it these settings. `stet doc DEPLOY BACKUPS` has the rest.
- HOST=0.0.0.0 serves other machines, and PORT is 8080 by default. HOSTS lists the names that people call it by, separated by commas, such as notes.example.com or a router's nas.lan or nas.fritz.box. The server refuses any other, apart from an address or a local name such as localhost.
- STET_BEHIND_PROXY=https says that a proxy in front of it handles TLS. With no proxy, as on a local network, set it to `none`. Passwords and cookies then travel unencrypted.
- DATA is the folder that it saves in, which has to be on a disk that lasts. After the first start, set DATA_THERE=1, so that it won't start empty if that disk is missing. Back it up with `out/backup --from FOLDER --to NEW_FOLDER`, and never with cp.
- ADMIN_EMAIL and ADMIN_PASSWORD add an admin. Use an address that's yours, since its mail can reset the password. If no admin can sign in, a new address adds another.
- SMTP is the mail relay's HOST:PORT, and SMTP_LOGIN is user:password@HOST if it needs a login. MAIL_FROM is the sender's address, and SITE_URL is where a mail's links lead.

## Reading the code
- share/ has the arithmetic, which the server and the page both use. Start at history.stet, and then read forecast.stet.
- src/ is the server. catalog.stet has the public data and offer.stet the private, and sales.stet is the only way from one to the other. A campaign is public, so it's in the Catalog, and an entry is an offer that names one. access.stet says who may see and do what, and rules/ has the rules for every change, by subject.
- site/ is the page, which starts in site/src/app.stet.

The page uses Stet's look, data tables, pagination, dialogs, menus, tabs, toasts, tooltips and icons. The chart is our own, since Stet has no part for one. We left out four parts that might have fitted.
- We don't use `uploads`. An item has a picture for its kind, and no photo, because this copy of Stet can't remove the location from a seller's photo.
- Undo isn't a toast, since it has to be there after a reload and on other devices. It's a card under the price form.
- We don't use `combobox`. There are only 21 kinds of item, which a plain select shows in groups. The desk's two choices are plain selects too, since they list only the campaigns and shops that have an offer there, and aren't part of a form.
- We don't use the data table's own checkboxes. Its selection is cleared by a search, and drops a row that has gone, but a manager has to be told about a ticked offer that was withdrawn.
