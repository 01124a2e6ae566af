# Reviews

## 8 January 2027, of a7600b8
I found three bugs. None gives a wrong badge or price, shows a hidden offer, or loses saved data, and none is in Undo.

### What I tried
I read the rules, the claims and each screen but those for signing in. I then drove the built server by direct calls and in Chromium, and used scenes where weeks had to pass.
- **Undo:** on a slow line, twice, eight times at once, from a stale screen, repeated across a kill, with a new price half typed, and with an offer opening between the slip and the undo.
- **Size:** 5,000 entries from ten shops were ticked and approved in 7 seconds. With 2,000 offers due together, I killed the server partway, and each opened once.
- **Strangers:** a visitor and a seller called the managers' queries, and a manager put a hidden draft in a batch. A visitor's open board was sent nothing while an offer was submitted and approved.
- **Odd input:** extreme ids, dates and prices, markup and invisible characters in names, and the longest names on a phone.

### Bugs, worst first
1. **A rival can open a shop that's shown under exactly another's name.**
   - Input: "Toko Sari" exists, in Solo. Another member opens a shop in Solo named U+202E, "iraS okoT", U+202C. That's the name backward, between two invisible marks that turn it round. They list an item.
   - Right answer: it's refused. NOTES.md says that a shop can't open under another's name, and that invisible characters don't make a name different. This isn't one of README.md's near names, since a shopper sees the very same Latin letters.
   - What happened: the shop opened, and the board showed "Toko Sari · Solo" on both shops' cards.
   - Item names have the same fault. With "Kopi" on the board at Rp 300.000, its shop listed U+202E, "ipoK", U+202C at Rp 900.000, and the board showed that as "Kopi", with no history.

2. **The screen for entering a campaign says "Canceled" for an item whose entry is approved.**
   - Input: a seller enters Kopi, which costs Rp 100.000, at Rp 80.000, and a manager sends it back. The seller enters it again at Rp 70.000, thinks better of that and cancels it, and submits the first entry again from its own page. The manager approves it. The seller opens /shop/campaigns/1.
   - Right answer: Kopi's Entry says "Approved", since it will go on sale in this campaign at Rp 80.000.
   - What happened: it said "Canceled", while /offers/1/1 said "Approved". So the seller is told that the item is out of a sale that it's in.

3. **That screen's search misses what its rows say.**
   - Input: on /shop/campaigns/1, with one row that says "Awaiting review" and one that says "Approved", search for either. Or search for "Rp 100.000", which all four rows show.
   - Right answer: those rows, as in the tables of offers. "Tick all that match" goes by this search.
   - What happened: no rows. "scheduled", which isn't on the screen, found the approved one.
   - Likewise, "Rp 100.000" finds nothing in a seller's Items, and "20%" finds nothing in the managers' Campaigns, though rows show both.

### For the owner to decide
I saw each of these. README.md or NOTES.md allows it, or doesn't speak of it, but it could hurt someone.
- **A missing zero can put an item out of a campaign, even if it's undone at once.** Kopi had an approved entry at Rp 75.000 for 5 May. On 29 April its Rp 100.000 was mistyped as Rp 10.000, and undone within a second. The entry never opened, and the deadline had passed. This bears on the open question in NOTES.md.
- **A seller can get a raised price past "Tick all with no flag".** Batik had gone from Rp 200.000 to Rp 400.000. The seller set it back to Rp 200.000, the manager approved its offer with no flag, and the seller pressed Undo. The offer opened at 25%, with no second review. That badge was true, and shoppers were warned of the raise.
- **A full stop makes a name free.** A manager took "Kopi", at Rp 100.000, off the board. Its seller at once listed "Kopi." at Rp 400.000, and an offer at Rp 200.000 was approved and shown as "50% off", marked "New listing". The shops "Toko Sari." and "Toko Sarl" opened beside "Toko Sari". So did "Toko Sari" with U+0307 after its i, which looked no different on the board.
- **Disabling a seller doesn't stop their sales.** Their items stayed on the board, and an approved offer opened afterward. A manager has to deal with each item too.
- **One shop can keep making the managers' desk larger.** Offers that close unreviewed have no limit, and every load of the desk fetches them. A script added 500 about every two minutes, and the desk's reply was 756 KB after three rounds.
- **The screen for entering a campaign forgets its prices and ticks.** A reload clears the prices. Following a refused item's link and pressing Back clears both, so a seller with many prices has to type them again.

## 8 January 2027, a second review, of 7ca3748
I found three more bugs. None gives shoppers a wrong badge or price, shows a hidden offer, or loses saved data. The code hasn't changed since the review above, so its three are still open.

### What I tried
I looked where that review didn't, with the built server and Chromium, and used scenes where weeks had to pass.
- **Accounts:** joining, resetting a password, Back after signing out, another member signing in where a session had ended, and a manager demoted with the desk open. I tried invitations to taken and higher-ranked addresses, two admins removing each other at once, and a mail relay that was down across a restart.
- **Screens:** I pressed each kind of link and button as a visitor, a member, a seller and an admin, and checked each screen's width on a phone. I tried odd addresses, searching on a slow or dead line, and offers that open and close back to back on an open board.
- **Saved data:** upgrades from ac610dd and 5100132 with offers running and due, a second server on the same folder, and a journal cut short. The upgrades kept their prices and offers, and the server refused the other two.
- **Size:** an item's page with 20,000 prices drew in a second. I also pressed Approve twice, changed tabs and reloaded during a batch of 1,000.

### Bugs, worst first
1. **"Sale board", the first link in the site's navigation, does nothing.**
   - Input: open /items/1, /watchlist, /shop or /review, and press "Sale board". It's the same for a visitor, a seller and an admin, and in a phone's bottom bar.
   - Right answer: the board opens, as it does from the "Harga Jujur" logo.
   - What happened: the screen stayed where it was, with no message. The console had an uncaught "this link has data that doesn't fit in its address, such as an empty part of its path". No test presses that link.

2. **An entry that's approved just as its flag clears can be lost for good.** It takes a late approval, within one particular minute.
   - Input: Kopi costs Rp 100.000, and is entered at Rp 75.000 in a campaign that runs from 5 to 8 May and needs 20%. On 6 April at about 10:00:43 its price is mistyped as Rp 10.000, and undone. The entry is then flagged, and can't be approved. On 6 May at 10:00:05 its page has dropped the flag, and shows "25% off" and Approve. The manager presses that.
   - Right answer: it stays flagged until the low price is really thirty days old, and then opens at 25%. NOTES.md says that an entry can't be approved while it falls short, and no price changed between the screen and the press.
   - What happened: the approval was taken, and the entry became "Never opened": "When it came due, its badge was 0%, and the campaign needs 20%." The deadline had passed, so its seller could only cancel it.

3. **A shop, a city and an item can have a name that shows as nothing.**
   - Input: open a shop whose name and city are each just U+200E, an invisible direction mark, and list an item with that name.
   - Right answer: each is refused, as an empty name is. NOTES.md says that invisible characters don't make a name different.
   - What happened: all were accepted. The board had a card at Rp 5.000 with no name, and only "·" for its shop and city.

### For the owner to decide
I saw each of these. README.md or NOTES.md allows it, or doesn't speak of it, but it could hurt someone.
- **A seller can give a costly item's history to cheaper goods.** "Hampers Lebaran" cost Rp 1.000.000 for 40 days, described as "Twelve jars". Its seller changed that to "One jar", and then submitted an offer at Rp 200.000. "Tick all with no flag" ticked it, and it opened at "80% off" with no warning. Neither the manager nor shoppers are told that the description changed.
- **Disabling an admin leaves their invitations working.** An admin invited another address as an admin, and was then disabled. The link still made a working admin. People lists the invitation, but not who sent it.
- **Inviting someone again replaces their role.** That's the way to send a new link, and the form's role starts at "member". An invited manager who was invited again as that became a member.
- **Changing the desk's tab during a batch loses its report.** On a slow line, a manager pressed "Approve 3" and then "Upcoming". Two were approved and one was refused, and nothing said so on either tab.
- **A watchlist counts an undone slip as a saving.** A member began watching while Rp 100.000 was mistyped as Rp 1.000.000. After the undo, their card said "Rp 900.000 less than on 9 Jan".
- **A rival can appear under another shop's link.** The link on an item's page is a search, so "Toko sari" also listed another shop's "Kopi seperti Toko sari", and put it first.
