# Notes

## Open questions
None.

## Rules that always hold
Who may see and do what:
- A **visitor** browses the board, and sees each item's current price and its past prices.
- A **member** has signed in. They can also keep a watchlist, which nobody else sees, and open one shop.
- A **seller** is a member with a shop. Only they list its items, change their prices, and draft, submit or cancel their offers.
- A **campaign manager** sees offers once they're submitted, but not drafts or canceled ones, and approves them or sends them back. They can also set up a campaign or call one off, end a running offer, take an item off the board, and invite or disable members.
- An **admin** is a manager who also gives out roles. Admins can demote or disable each other.
- A manager can't open a shop, and a seller can't be given a role. Nobody who has a shop acts as a manager, whatever their role, so nobody approves their own offer, sees a rival's, or disables a rival.

Badges:
- A badge never claims more than the true reduction. It's worked out from whole rupiah, and rounded down.
- The reduction is measured from the lowest price that shoppers were shown in the thirty days before the offer opened. An earlier offer's price counts, and so does one that was undone.

Past prices:
- Nobody can change, remove or backdate a price once it's recorded.
- An item keeps its name and its shop.
- Only an item's seller can undo, and only its latest change of regular price, for less than ten minutes. An undo can't be undone, and neither can a first price. Undo either records exactly the regular price from before that change as a new price, or is refused and changes nothing.

Offers:
- An offer opens only if a manager approved those very terms, and never before its opening time.
- An approval is for the badge on the manager's screen, and never opens an offer with a larger one, unless an older release saved it without a badge.
- An item keeps its kind and description while it has an offer that's awaiting review, approved or running.
- No offer opens without the warning "Details changed" if its item has a dated change of kind or description in the thirty days before, even one that changed them back. The warning has the latest one's date, shows and counts wherever "Price raised" does, alters no badge, and stays as it was when the offer opened. Listing an item, or saving the same details, isn't a change.
- An approval opens its offer once. From then on its terms and its badge are fixed, and the offer and the item's history have the same sale, which can only be cut short.
- An item has one offer running at a time.
- Until an offer opens, shoppers and rival sellers can't tell that it exists, and it makes no difference to how items are sorted.

Campaigns:
- An offer that shoppers see under a campaign's name has a true badge of at least that campaign's least discount, isn't a new listing's, and runs only within the campaign's times.
- A campaign is never edited. It can be called off until it opens, and that's for good.
- An entry is an offer with its campaign's times, and every rule for offers applies. It stays in that campaign, and only its price can change.
- From the deadline on, an entry can't be made, changed or submitted. It can still be canceled, approved or sent back.
- Acting on many at once does nothing that the same person couldn't do singly.

Screens:
- Every link in the navigation opens its screen, for every role. A visitor is asked to sign in first, where the screen needs that.
- Every screen agrees on whether an offer is approved, running or over.

## Other rules
Names:
- A new shop, city, item or campaign name needs something visible, and can't have an invisible direction mark, such as U+200E or U+202E. Other invisible characters are allowed, such as the joiner in an emoji. A new shop's name also can't have a Cyrillic or Greek letter, in any style, which includes the micro sign.
- A shop can't open under another shop's name, or list an item under one that it has had on the board in the last thirty days, and a new campaign can't have a coming or running one's. Case, spacing, invisible characters and the style of the letters, such as full-width ones, make no difference. Accents and punctuation do.
- A shop's name and city are fixed once it opens.

Time:
- Every time is typed and shown in Western Indonesian Time (WIB), wherever the reader is. Thirty days is 720 hours.
- If the server's clock is set back, every screen and forecast goes by an item's last recorded price until the clock has caught up with it. So an offer that was ended by then stays ended, and a campaign's page goes on listing its running entries. After a step of over a minute, the item's prices can't change meanwhile, and its offer can't open or be ended early. After a smaller step they can, and may share one time. Each of those prices counts toward the thirty days' lowest, though the chart has only the last.

Items and prices:
- Prices are whole rupiah, from Rp 1 to Rp 100 billion. They can be typed as 150000 or 150.000, with "Rp" or "Rp." before that in either case, and ",-" after it. Any other comma is refused.
- A new price takes effect at once, and has to be above a running offer's. Saving the same price again records nothing.
- A seller's screen for an item offers Undo on any device, names the price that it goes back to, and asks no question. It's refused, with the reason, if that price isn't above a running offer's, or if the regular price has been changed again since the screen showed it, even to the same amount. If another device's change replaces the Undo on an open screen, the first press there is stopped too. An offer's opening or ending isn't a price change, and Undo never reverses what has happened to an offer.
- "Price raised" takes no notice of an undone change or its undo, on any screen, even if the offer opened between the two. Typing the old price again isn't an undo.
- Taking an item off the board is for good, hides its page and cancels its offers that haven't opened. A running offer has to be ended first.

Offers:
- An offer has to be below the regular price, open in the future and within a year, and run for at most 30 days. Changing its terms makes it a draft again.
- Drafts may overlap. An offer can't be submitted if it overlaps one on the same item that's submitted, approved or running.
- A shop can't submit an offer while it has 500 or more awaiting review. One that has passed its closing time, whose item is off the board or whose campaign was called off isn't awaiting review. One that goes back for review because its badge grew is, even if that takes the shop over the limit.
- Until an offer opens, its seller and the managers see a forecast of its badge, which counts the item's earlier approved offers, even flagged ones.
- An offer's page shows its item's kind and description. Approve is refused if those, the terms, the status, the regular price or the thirty days' lowest aren't as the manager's screen had them. If the offer left their open screen and came back, their first press is stopped too.
- A manager can send an offer back until it opens, even an approved one, and has to give a reason. That goes through whatever has happened to the item's prices, so long as the offer's terms and status are as the manager saw them.
- While an offer's forecast is larger than its approved badge, for any reason, its seller and the managers see it flagged with both figures, in their lists and on its page. No badge counts as 0%. It stays under Upcoming on the desk, and a manager can approve the new badge or send it back. If it comes due like that, it awaits review again, still flagged. With an equal or smaller badge, it opens.
- An offer that's approved after its opening time, or that came due while the server was down, opens then. Its thirty days count back from when it really opened. While it's overdue, its forecast has the low that it would open with at that very second, though "Details changed" may stay until the minute is over.
- An approved offer never opens if by then it's past its closing time, or the regular price is as low or lower. The seller is told why.

What shoppers see:
- The board puts the largest badge first unless another order is chosen, and the newer of two items that tie. Badges on new listings come after all other badges, and before items with none. A search needs every word, in the item's name, kind, shop or city.
- A reduction of under 1% gets no badge. The crossed-out price is always the thirty days' lowest, and never the regular price.
- An offer that's no true reduction may run, if the manager approves it despite the warning. It has no badge and no crossed-out price, though its card says when it ends.
- If an item had been listed for under thirty days when its offer opened, shoppers see "New listing" beside the badge for as long as it runs, and its crossed-out price is called "Lowest since listed". Tables of offers flag it as "Short history".
- Discount check has its green tick only if it has no warning, and the offer isn't flagged.
- The chart marks when the 30-day low was first shown in those days, however briefly. With no offer, that's the low of the last thirty days.
- A watchlist compares each item's price with what it was when the member began watching.

Campaigns:
- A campaign has a name of up to 60 characters, times within an offer's limits, a deadline that's in the future and no later than its opening, and a least discount from 1% to 90%. Campaigns may overlap.
- Calling one off needs no typed reason. It cancels its entries, which frees their times, their items' details and their places among the 500. Their sellers are told why, in place of any earlier note, and its page says that it was called off.
- A seller enters items on one screen, which has each one's forecast 30-day low and the highest price that qualifies. A percentage fills in every item's price from that low, rounded down, and only the ticked ones are submitted. The screen shows an item's entry that's approved or awaiting review, if there's one, and otherwise its newest.
- Items are judged singly, oldest listing first. One is refused for any rule on offers, or if its price can't be read, its forecast is under the least discount, or it would be a new listing at the campaign's opening. Nothing is saved for those, and they're listed with reasons and stay ticked.
- A new price for an entry has to qualify too. It makes the entry a draft, which has to be submitted again before the deadline.
- While an entry's forecast is under the least discount, its seller and the managers see it flagged with both figures, and it can't be approved. If an approved one comes due like that, it never opens, and the seller is told why.
- The board announces coming and running campaigns, soonest opening first. A campaign's page lists just its running entries, and afterwards says that it has ended. A running entry's card and its item's page name the campaign, which makes no difference to the board's order.

Deciding many at once:
- A manager can narrow the desk to a campaign or a shop, and tick offers under To review or Upcoming: singly, all that match, or all that match and have no flag. Any warning in the list counts as a flag, and either button replaces the earlier ticks. Changing the tab, the campaign or the shop clears the ticks.
- Ticked offers are judged as they would be singly, earliest opening first, against what the screen showed when each was ticked. So approving one can change a later one's forecast, which is then refused. Those that are refused are left alone, and listed with reasons. The page sends 250 at a time, so an outage can stop a longer list partway, and the rest stay ticked.
