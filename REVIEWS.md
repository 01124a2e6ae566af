# Reviews

## 8 January 2027, of a7600b8
I found three bugs. None gives a wrong badge or price, shows a hidden offer, or loses saved data, and none is in Undo.

### What I tried
I read the rules, the claims and each screen but those for signing in. I then drove the built server by direct calls and in Chromium, and used scenes where weeks had to pass.
- **Undo:** on a slow line, twice, eight times at once, from a stale screen, repeated across a kill, with a new price half typed, and with an offer opening between the slip and the undo.
- **Size:** 5,000 entries from ten shops were ticked and approved in 7 seconds. With 2,000 offers due together, I killed the server partway, and each opened once.
- **Strangers:** a visitor and a seller called the managers' queries, and a manager put a hidden draft in a batch. A visitor's open board was sent nothing while an offer was submitted and approved.
- **Odd input:** extreme ids, dates and prices, markup and invisible characters in names, and the longest names on a phone.

### Bugs, worst first
1. **A rival can open a shop that's shown under exactly another's name.**
   - Input: "Toko Sari" exists, in Solo. Another member opens a shop in Solo named U+202E, "iraS okoT", U+202C. That's the name backward, between two invisible marks that turn it round. They list an item.
   - Right answer: it's refused. NOTES.md says that a shop can't open under another's name, and that invisible characters don't make a name different. This isn't one of README.md's near names, since a shopper sees the very same Latin letters.
   - What happened: the shop opened, and the board showed "Toko Sari · Solo" on both shops' cards.
   - Item names have the same fault. With "Kopi" on the board at Rp 300.000, its shop listed U+202E, "ipoK", U+202C at Rp 900.000, and the board showed that as "Kopi", with no history.

2. **The screen for entering a campaign says "Canceled" for an item whose entry is approved.**
   - Input: a seller enters Kopi, which costs Rp 100.000, at Rp 80.000, and a manager sends it back. The seller enters it again at Rp 70.000, thinks better of that and cancels it, and submits the first entry again from its own page. The manager approves it. The seller opens /shop/campaigns/1.
   - Right answer: Kopi's Entry says "Approved", since it will go on sale in this campaign at Rp 80.000.
   - What happened: it said "Canceled", while /offers/1/1 said "Approved". So the seller is told that the item is out of a sale that it's in.

3. **That screen's search misses what its rows say.**
   - Input: on /shop/campaigns/1, with one row that says "Awaiting review" and one that says "Approved", search for either. Or search for "Rp 100.000", which all four rows show.
   - Right answer: those rows, as in the tables of offers. "Tick all that match" goes by this search.
   - What happened: no rows. "scheduled", which isn't on the screen, found the approved one.
   - Likewise, "Rp 100.000" finds nothing in a seller's Items, and "20%" finds nothing in the managers' Campaigns, though rows show both.

### For the owner to decide
I saw each of these. README.md or NOTES.md allows it, or doesn't speak of it, but it could hurt someone.
- **A missing zero can put an item out of a campaign, even if it's undone at once.** Kopi had an approved entry at Rp 75.000 for 5 May. On 29 April its Rp 100.000 was mistyped as Rp 10.000, and undone within a second. The entry never opened, and the deadline had passed. This bears on the open question in NOTES.md.
- **A seller can get a raised price past "Tick all with no flag".** Batik had gone from Rp 200.000 to Rp 400.000. The seller set it back to Rp 200.000, the manager approved its offer with no flag, and the seller pressed Undo. The offer opened at 25%, with no second review. That badge was true, and shoppers were warned of the raise.
- **A full stop makes a name free.** A manager took "Kopi", at Rp 100.000, off the board. Its seller at once listed "Kopi." at Rp 400.000, and an offer at Rp 200.000 was approved and shown as "50% off", marked "New listing". The shops "Toko Sari." and "Toko Sarl" opened beside "Toko Sari". So did "Toko Sari" with U+0307 after its i, which looked no different on the board.
- **Disabling a seller doesn't stop their sales.** Their items stayed on the board, and an approved offer opened afterward. A manager has to deal with each item too.
- **One shop can keep making the managers' desk larger.** Offers that close unreviewed have no limit, and every load of the desk fetches them. A script added 500 about every two minutes, and the desk's reply was 756 KB after three rounds.
- **The screen for entering a campaign forgets its prices and ticks.** A reload clears the prices. Following a refused item's link and pressing Back clears both, so a seller with many prices has to type them again.
