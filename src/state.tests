// These tests break each rule in `State.rules` on purpose. The mutations never do, so nothing else
// would notice if a rule were weakened or removed.
import server/password_reset
import ../share/campaign { Campaign }
import ../share/forecast { three_days_from }
import ../share/history { Sale, day, regular }
import ./catalog { Item, Shop }

const today = 40
const manager = Role.manager.rank()
const rice = Item { seller_id: "ann", name: "Rice", kind: :staples }

fn anns_offer(
  opening_day: Int,
  price: Int,
  status: offer.Status,
  approved_badge: Int? = none,
) -> Private<Offer> {
  Private("ann", Offer { terms: three_days_from(opening_day, price), status, approved_badge })
}

// Ann has a shop, and has sold rice in it since day 0. Of her offers, the first is approved and
// due, the second is approved for later, and the third is due but only submitted.
fn sample_state() -> State {
  var sample = State {}
  sample.catalog.shops.insert("ann", Shop { name: "Toko Ann", city: "Solo" })
  sample.catalog.items.insert(1, rice)
  sample.catalog.record(1, day(0), 100_000, none)
  sample.offers.insert((1, 1), anns_offer(today, 80_000, :approved))
  sample.offers.insert((1, 2), anns_offer(50, 70_000, :approved))
  sample.offers.insert((1, 3), anns_offer(today, 60_000, :submitted))
  sample
}

// Returns the name of the first rule that the edit breaks. A test asks for its own rule by name, so
// that it can't pass just because another one refuses the edit too.
fn broken(user_id: Str, role: Int = 0, make_edit: fn(edit State)) -> Text? {
  broken_from(sample_state(), user_id, role, make_edit)
}

fn broken_from(before: State, user_id: Str, role: Int = 0, make_edit: fn(edit State)) -> Text? {
  var after = copy before, tx = saved_state.fake_tx(user_id, day(today), role)
  make_edit(edit after)
  saved_state.run_rules(before, after, edit tx)
  tx.broken_rule.map(rule => "{rule.text()}")
}

test "only staff can set someone else's name" {
  rule = "only staff can set someone else's name"
  expect broken("ann", db => db.names.put("ann", "Ann")) is none
  expect broken("bo", db => db.names.put("ann", "Ann")) == rule
  expect broken("bo", manager, db => db.names.put("ann", "Ann")) is none
}

test "only its owner changes a watchlist" {
  rule = "only its owner changes a watchlist"
  watch = Watch { since: day(today), price: 100_000 }
  expect broken("bo", db => db.watches.put(("bo", 1), watch)) is none
  expect broken("ann", db => db.watches.put(("bo", 1), watch)) == rule
}

test "a member opens their own shop, and it then stays" {
  rule = "a member opens their own shop, and it then stays"
  shop = Shop { name: "Toko Baru", city: "Bogor" }
  expect broken("bo", db => db.catalog.shops.put("bo", shop)) is none
  expect broken("bo", db => db.catalog.shops.put("cy", shop)) == rule
  expect broken("ann", db => db.catalog.shops.put("ann", shop)) == rule
  expect broken("ann", db => db.catalog.shops.remove("ann")) == rule
}

test "a new shop's name reads like no other" {
  copycat = Shop { name: "TOKO  ANN", city: "Bogor" }
  expect broken("bo", db => db.catalog.shops.put("bo", copycat))
    == "a new shop's name reads like no other"

  // Two that are already saved hold nobody else up.
  var before = sample_state()
  before.catalog.shops.put("bo", copycat)
  other = Shop { name: "Toko Baru", city: "Bogor" }
  expect broken_from(before, "cy", db => db.catalog.shops.put("cy", other)) is none
}

test "a new shop's name has no Cyrillic or Greek letter" {
  copycat = Shop { name: each("Toko \u{410}nn", "Tok\u{3bf} Ann"), city: "Bogor" }
  expect broken("bo", db => db.catalog.shops.put("bo", copycat))
    == "a new shop's name has no Cyrillic or Greek letter"

  // One that's already saved can go on selling.
  var before = sample_state()
  before.catalog.shops.put("ann", copycat)
  expect broken_from(before, "ann", db => db.catalog.record(1, day(today), 5, none)) is none
}

test "a new name has something visible, and no direction mark" {
  (rule, name) =
    ("a new name has something visible, and no direction mark", each("\u{202e}nnA", "\u{3164}"))
  for shop in [Shop { name, city: "Bogor" }, Shop { name: "Toko Baru", city: name }] {
    expect broken("bo", db => db.catalog.shops.put("bo", shop)) == rule
  }

  expect broken("ann", db => db.catalog.items.put(2, Item { ..rice, name })) == rule
  expect broken("bo", manager, db => db.catalog.campaigns.put(1, Campaign { ..promo, name }))
    == rule
}

test "a shop, an item or a campaign that already has such a name goes on working" {
  name = each("\u{202e}nnA", "\u{3164}")
  (item, campaign) = (Item { ..rice, name }, Campaign { ..promo, name })
  var before = sample_state()
  before.catalog.shops.put("ann", Shop { name, city: name })
  before.catalog.items.put(1, item)
  before.catalog.campaigns.put(1, campaign)
  expect broken_from(before, "ann", db => {
    db.catalog.items.put(2, rice)
    for id in [1, 2] { db.catalog.record(id, day(today), 5, none) }
  }) is none

  expect broken_from(before, "", db => open_sale(edit db, 80_000, 43)) is none
  expect broken_from(before, "bo", manager, db => {
    db.catalog.items.put(1, Item { ..item, retired: day(today) })
    db.catalog.campaigns.put(1, Campaign { ..campaign, is_called_off: true })
  }) is none
}

test "nobody has both a shop and a role, whichever comes first" {
  (role, is_shop_first) = (each(Role.all), each(true, false))
  var tx = saved_state.fake_tx("", day(today))
  id = copy password_reset.invite(edit tx, "bo@example.com", members.allowed_by_app(), database).id
  members.set_role(edit tx, id, role.rank(), members.allowed_by_app(), database)

  // Bo's request came with no role.
  var with_shop = sample_state(), bos_tx = saved_state.fake_tx(id, day(today))
  with_shop.catalog.shops.put(id, Shop { name: "Toko Baru", city: "Bogor" })
  bos_tx.members = copy tx.members
  before = if is_shop_first { copy with_shop } else { sample_state() }
  saved_state.run_rules(before, with_shop, edit bos_tx)

  rule = if is_shop_first {
    "a seller isn't made a manager"
  } else {
    "a manager doesn't open a shop"
  }

  found = bos_tx.broken_rule.map(it => "{it.text()}")
  expect if role is :member { found is none } else { found == rule }
}

test "an item keeps its name and shop" {
  rule = "an item keeps its name and shop, and retires for good"
  new_crop = Item { ..rice, description: "New crop", details_changed: day(today) }
  expect broken_from(with_only(:draft), "ann", db => db.catalog.items.put(1, new_crop)) is none
  expect broken("ann", db => db.catalog.items.put(1, Item { ..rice, name: "Less rice" })) == rule
  expect broken("bo", db => db.catalog.items.put(1, Item { ..rice, seller_id: "bo" })) == rule
  expect broken("ann", db => db.catalog.items.remove(1)) == rule
}

// Ann's rice has just this offer.
fn with_only(status: offer.Status, opening_day: Int = today) -> State {
  var db = State { catalog: sample_state().catalog }
  db.offers.insert((1, 1), anns_offer(opening_day, 80_000, status))
  db
}

fn other_goods() -> Item {
  each(Item { ..rice, kind: :toys }, Item { ..rice, description: "Empty sack only" })
}

test "an item has the date of its latest change of details" {
  rule = "an item has the date of its latest change of details"
  (last, next) = each<(Int?, Int)>((none, today), (5, today), (today + 1, today + 1))
  (goods, dated) = (other_goods(), each<Int?>(none, 5, today, today + 1))
  var before = with_only(:draft)
  before.catalog.items.put(1, Item { ..rice, details_changed: last.map(day) })
  for (item, right) in [(goods, some(next)), (rice, last)] {
    saved = Item { ..item, details_changed: dated.map(day) }
    found = broken_from(before, "ann", db => db.catalog.items.put(1, saved))
    expect if dated == right { found is none } else { found == rule }
  }

  expect broken("ann", db => db.catalog.items.put(2, Item { ..rice, details_changed: day(today) }))
    == rule
}

test "the goods stay the same while an offer is under way" {
  changed = Item { ..other_goods(), details_changed: day(today) }
  for before in [
    with_only(:submitted),
    with_only(:approved),
    with_only(:approved, opening_day: today - 3),
    with_only(:opened(rice_sale)),
  ] {
    expect broken_from(before, "ann", db => db.catalog.items.put(1, changed))
      == "the goods stay the same while an offer is under way"
  }

  for before in [
    with_only(:sent_back("No.")),
    with_only(:submitted, opening_day: today - 3),
    with_only(:opened(Sale { ..rice_sale, closes: day(today) })),
  ] {
    expect broken_from(before, "ann", db => db.catalog.items.put(1, changed)) is none
  }
}

test "only its seller lists an item or sets its price" {
  (rule, role) = ("only its seller lists or edits an item", each(Role.all).rank())
  expect broken("bo", role, db => db.catalog.items.put(2, rice)) == rule
  expect broken("bo", role, db => db.catalog.items.put(1, Item { ..rice, kind: :toys })) == rule
  expect broken("bo", role, db => db.catalog.record(1, day(today), 5, none))
    == "only its seller sets an item's price"
}

test "an item is listed with a shop and a price" {
  (seller_id, has_price) = (each("ann", "bo"), each(true, false))
  found = broken(seller_id, db => {
    db.catalog.items.put(2, Item { ..rice, seller_id })
    if has_price { db.catalog.record(2, day(today), 100_000, none) }
  })

  if seller_id == "ann" and has_price {
    expect found is none
  } else {
    expect found == "an item is listed with a shop and a price"
  }
}

test "a manager can retire an item, and nobody can bring it back" {
  retired = Item { ..rice, retired: day(today) }
  expect broken("bo", manager, db => db.catalog.items.put(1, retired)) is none
  expect broken("bo", db => db.catalog.items.put(1, retired))
    == "only its seller lists or edits an item"

  var later = sample_state()
  later.catalog.items.put(1, retired)
  expect broken_from(later, "ann", db => db.catalog.items.put(1, rice))
    == "an item keeps its name and shop, and retires for good"
}

test "nobody changes, removes or backdates a price" {
  rule = "nobody changes, removes or backdates a price"
  wrong_time = day(today) + each(-1ms, 1ms)
  wrong_key = (1, each(-1, 0, 2))
  expect broken("ann", db => db.catalog.record(1, day(today), 200_000, none)) is none
  expect broken("ann", db => db.catalog.record(1, wrong_time, 200_000, none)) == rule
  expect broken("ann", db => db.catalog.prices.put(wrong_key, regular(today, 200_000))) == rule
  expect broken("ann", db => db.catalog.prices.remove((1, 0))) == rule
}

test "a price isn't dated earlier than the one before it" {
  var ahead = sample_state()
  ahead.catalog.record(1, day(today + 1), 50_000, none)
  expect broken_from(ahead, "ann", db => db.catalog.prices.put((1, 2), regular(today, 5)))
    == "nobody changes, removes or backdates a price"
}

const undo_rule = "an undo is its seller's, exact, and within ten minutes"

// Ann changed her rice to 110.000 and then to 1.100.000, that long ago.
fn mistyped(ago: Duration) -> State {
  var db = sample_state()
  for price in [110_000, 1_100_000] { db.catalog.record(1, day(today) - ago, price, none) }
  db
}

fn undo_to(edit db: State, price: Rupiah) {
  db.catalog.record(1, day(today), price, none, is_undo: true)
}

test "an undo is its seller's, exact, and within ten minutes" {
  expect broken_from(mistyped(10m - 1us), "ann", db => undo_to(edit db, 110_000)) is none
  expect broken_from(mistyped(10m), "ann", db => undo_to(edit db, 110_000)) == undo_rule
  for price in [100_000, 110_001, 1_100_000] {
    expect broken_from(mistyped(1m), "ann", db => undo_to(edit db, price)) == undo_rule
  }

  expect broken_from(mistyped(1m), "bo", manager, db => undo_to(edit db, 110_000))
    == "only its seller sets an item's price"
  expect broken_from(mistyped(1m), "bo", manager, db => undo_to(edit db, 1_100_000)) == undo_rule
}

test "an undo or a first price can't be undone" {
  var undone = mistyped(1m), fresh = sample_state()
  undo_to(edit undone, 110_000)
  expect broken_from(undone, "ann", db => undo_to(edit db, each(100_000, 1_100_000))) == undo_rule

  fresh.catalog.prices.put((1, 0), regular(today, 100_000))
  expect broken_from(fresh, "ann", db => undo_to(edit db, 90_000)) == undo_rule
}

test "an offer belongs to its item's seller" {
  rule = "an offer belongs to its item's seller"
  draft = Offer { terms: three_days_from(50, 80_000) }
  expect broken("ann", db => db.offers.put((1, 9), Private("ann", draft))) is none
  expect broken("ann", db => db.offers.put((1, 9), Private("bo", draft))) == rule
  expect broken("bo", db => db.offers.put((1, 9), Private(each("ann", "bo"), draft))) == rule
  expect broken("bo", db => db.offers.put((1, 3), Private("bo", draft))) == rule
  expect broken("ann", db => db.offers.remove((1, 3))) == rule
}

test "only its seller sets an offer's terms" {
  cheaper = anns_offer(today, 5, :draft)
  expect broken("ann", db => db.offers.put((1, 3), cheaper)) is none
  expect broken("bo", Role.admin.rank(), db => db.offers.put((1, 3), cheaper))
    == "only its seller sets an offer's terms"
}

test "a manager approves just what was submitted" {
  rule = "a manager approves just what was submitted"
  approval = anns_offer(today, 60_000, :approved, approved_badge: 40)
  expect broken("bo", manager, db => db.offers.put((1, 3), approval)) is none
  expect broken("bo", db => db.offers.put((1, 3), approval)) == rule
  expect broken("ann", manager, db => db.offers.put((1, each(1, 3, 9)), approval)) == rule

  larger = anns_offer(today, 80_000, :approved, approved_badge: 90)
  expect broken("bo", manager, db => db.offers.put((1, 1), larger)) is none
  for user_id in ["ann", "bo", ""] {
    expect broken(user_id, db => db.offers.put((1, 1), larger)) == rule
  }

  for_any_badge = anns_offer(today, 60_000, :approved)
  expect broken("bo", manager, db => db.offers.put((1, 3), for_any_badge)) == rule
}

fn open_sale(edit db: State, price: Int, closing_day: Int, lowest_before: Int = 100_000) {
  sale = Sale { price, lowest_before, opened: day(today), closes: day(closing_day) }
  db.catalog.record(1, day(today), 100_000, sale)
  set_status(edit db, :opened(sale))
}

test "an offer opens as approved, and never early" {
  expect broken("", db => open_sale(edit db, 80_000, 43)) is none
  (price, closing_day) = each((79_000, 43), (80_000, 44), (70_000, 53), (60_000, 43))
  expect broken(each("", "ann"), db => open_sale(edit db, price, closing_day))
    == "an offer opens as approved, and never early"
}

// Ann's first offer would open at 20%.
fn approved_at(approved_badge: Int?) -> State {
  var db = sample_state()
  db.offers.put((1, 1), anns_offer(today, 80_000, :approved, approved_badge: approved_badge))
  db
}

test "no offer opens with a larger badge than was approved" {
  for badge in [none, some(20), some(21)] {
    expect broken_from(approved_at(badge), "", db => open_sale(edit db, 80_000, 43)) is none
  }

  expect broken_from(approved_at(each(0, 19)), "", db => open_sale(edit db, 80_000, 43))
    == "no offer opens with a larger badge than was approved"
}

test "an item has one offer running at a time" {
  var running = sample_state()
  open_sale(edit running, 90_000, 41)
  set_status(edit running, :approved)
  expect broken_from(running, "", db => open_sale(edit db, 80_000, 43))
    == "an item has one offer running at a time"
}

test "a badge starts from the thirty days' lowest price" {
  expect broken("", db => open_sale(edit db, 80_000, 43, lowest_before: 100_001))
    == "a badge starts from the thirty days' lowest price"
}

// ## An offer's steps

const movers_rule = "each step of an offer is its seller's or a manager's"
const steps_rule = "an offer takes its steps in order, on the same terms"

const rice_sale = Sale {
  price: 80_000,
  lowest_before: 100_000,
  opened: day(today),
  closes: day(43),
}

test "a sale says when its item's details last changed" {
  (changed, told) = (each<Int?>(none, 5, 39), each<Int?>(none, 5, 39))
  var before = sample_state()
  before.catalog.items.put(1, Item { ..rice, details_changed: changed.map(day) })
  sale = Sale { ..rice_sale, details_changed: told.map(day) }
  found = broken_from(before, "", db => {
    db.catalog.record(1, day(today), 100_000, sale)
    set_status(edit db, :opened(sale))
  })

  expect if told == changed {
    found is none
  } else {
    found == "a sale says when its item's details last changed"
  }
}

fn set_status(edit db: State, status: offer.Status) {
  db.offers.put((1, 1), anns_offer(today, 80_000, status))
}

fn with_status(status: offer.Status) -> State {
  var db = sample_state()
  set_status(edit db, status)
  db
}

fn broken_by_step(user_id: Str, role: Int, was: offer.Status, next: offer.Status) -> Text? {
  broken_from(with_status(was), user_id, role, db => set_status(edit db, next))
}

test "only its seller submits, withdraws or cancels an offer" {
  steps: List<(offer.Status, offer.Status)> = [
    (:draft, :submitted),
    (:sent_back("No."), :submitted),
    (:approved, :draft),
    (:submitted, :canceled),
  ]
  for (was, next) in steps {
    expect broken_by_step("ann", 0, was, next) is none
    for role in Role.all {
      expect broken_by_step("bo", role.rank(), was, next) == movers_rule
    }

    expect broken_by_step("", 0, was, next) == movers_rule
  }
}

test "only a manager who has no shop sends an offer back" {
  was: offer.Status = each(:submitted, :approved)
  expect broken_by_step("bo", manager, was, :sent_back("No.")) is none
  expect broken_by_step(each("bo", ""), 0, was, :sent_back("No.")) == movers_rule
  expect broken_by_step("ann", manager, was, :sent_back("No.")) == movers_rule
}

test "an offer takes its steps in order" {
  expect broken("ann", db => db.offers.put((1, 9), anns_offer(50, 5, :submitted))) == steps_rule
  expect broken("ann", db => db.offers.put((1, 3), anns_offer(50, 5, :submitted))) == steps_rule
  expect broken_by_step("ann", 0, :canceled, :draft) == steps_rule
  expect broken_by_step("ann", 0, :lapsed("Too late."), :submitted) == steps_rule
  expect broken_by_step("ann", 0, :submitted, :opened(rice_sale)) == steps_rule
  expect broken_by_step("ann", 0, :submitted, :lapsed("Too late.")) == steps_rule
  expect broken_by_step("bo", manager, :draft, :sent_back("No.")) == steps_rule
}

test "a shop submits no more offers than the desk has room for" {
  // One is already waiting, and the last is on another of her items.
  var full = sample_state()
  full.catalog.items.insert(2, rice)
  full.catalog.record(2, day(0), 100_000, none)
  for number in 10..508 {
    full.offers.put((1, number), anns_offer(50, 80_000, :submitted))
  }

  full.offers.put((2, 1), anns_offer(50, 80_000, :submitted))
  set_status(edit full, each<offer.Status>(:draft, :sent_back("No.")))
  expect broken_from(full, "ann", db => set_status(edit db, :submitted))
    == "a shop submits no more offers than the desk has room for"

  var (retired, missed, grown) = (copy full, copy full, copy full)
  retired.catalog.items.put(2, Item { ..rice, retired: day(1) })
  missed.offers.put((2, 1), anns_offer(today - 3, 80_000, :submitted))
  grown.offers.put((1, 1), anns_offer(today, 80_000, :approved, approved_badge: 5))
  for before in [retired, missed, grown] {
    expect broken_from(before, "ann", db => set_status(edit db, :submitted)) is none
  }
}

// Ann's first offer has just opened.
fn running_state() -> State {
  var db = with_status(:opened(rice_sale))
  db.catalog.record(1, day(today), 100_000, rice_sale)
  db
}

test "an opened offer stays opened, and keeps its terms" {
  changed = each(
    anns_offer(today, 80_000, :draft),
    anns_offer(today, 80_000, :canceled),
    anns_offer(today, 70_000, :opened(rice_sale)),
  )
  expect broken_from(running_state(), "ann", db => db.offers.put((1, 1), changed)) == steps_rule
}

fn end_in_history(edit db: State) { db.catalog.record(1, day(today), 100_000, none) }

fn end_in_offer(edit db: State) {
  set_status(edit db, :opened(Sale { ..rice_sale, closes: day(today) }))
}

fn end_sale(edit db: State) {
  end_in_history(edit db)
  end_in_offer(edit db)
}

test "only its seller or a manager ends a sale" {
  var running = running_state()
  running.catalog.shops.insert("cy", Shop { name: "Toko Cy", city: "Solo" })
  expect broken_from(running, "ann", 0, db => end_sale(edit db)) is none
  expect broken_from(running, "bo", manager, db => end_sale(edit db)) is none

  (user_id, role) = each(("", 0), ("bo", 0), ("cy", manager))
  expect broken_from(running, user_id, role, db => end_sale(edit db)) == movers_rule
  expect broken_from(running, user_id, role, db => end_in_history(edit db))
    == "only its seller or a manager ends a sale"
}

test "an unopened offer leaves the catalog alone" {
  table_name = each("shops", "items", "prices")
  var before = with_only(:draft)
  before.catalog.shops.remove("ann")
  found = broken_from(before, "ann", db => {
    db.offers.put((1, 9), anns_offer(50, 80_000, :draft))
    match table_name {
      "shops" => db.catalog.shops.put("ann", Shop { name: "Toko Ann", city: "Solo" })
      "items" => db.catalog.items.put(1, Item {
        ..rice,
        description: "On sale soon",
        details_changed: day(today),
      })
      else => db.catalog.record(1, day(today), 200_000, none)
    }
  })

  expect found == "an unopened offer leaves the catalog alone"
}

test "nobody adds an entry that only repeats the last" {
  (rule, user_id) = ("an entry has a new price, or begins or ends a sale", each("ann", "bo", ""))
  var closed = sample_state()
  closed.catalog.record(1, day(5), 100_000, Sale { ..rice_sale, opened: day(5), closes: day(8) })
  for before in [sample_state(), running_state(), closed] {
    sale = before.catalog.latest(1).sale
    expect broken_from(before, user_id, db => db.catalog.record(1, day(today), 100_000, sale))
      == rule
  }
}

// ## A sale's two copies

const in_offer_rule = "a sale begins and ends in its offer too"
const in_history_rule = "an offer's sale is the one in the history"

test "opening an offer uses up its approval, and saves the same sale twice" {
  // An offer that was left approved could be opened again.
  left: offer.Status = each(:approved, :opened(Sale { ..rice_sale, lowest_before: 200_000 }))
  found = broken("", db => {
    open_sale(edit db, 80_000, 43)
    set_status(edit db, left)
  })

  expect found == in_offer_rule
  expect broken_by_step("", 0, :approved, :opened(rice_sale)) == in_history_rule
}

test "one offer's sale isn't saved in another" {
  found = broken("", db => {
    db.catalog.record(1, day(today), 100_000, rice_sale)
    db.offers.put((1, 2), anns_offer(50, 70_000, :opened(rice_sale)))
  })

  expect found == in_history_rule
}

test "a running sale can only be cut short, and in both places at once" {
  expect broken_from(running_state(), "ann", db => end_in_history(edit db)) == in_offer_rule
  expect broken_from(running_state(), "ann", db => end_in_offer(edit db)) == in_history_rule

  changed =
    each(Sale { ..rice_sale, closes: day(60) }, Sale { ..rice_sale, lowest_before: 200_000 })
  expect broken_from(running_state(), "ann", db => set_status(edit db, :opened(changed)))
    == in_history_rule
}

const due_rule = "a due offer opens unless it can't, or its badge has grown"

test "a due offer only lapses if it can't open" {
  expect broken_by_step(each("", "bo"), 0, :approved, :lapsed("No reason.")) == due_rule

  var retired = sample_state()
  retired.catalog.items.put(1, Item { ..rice, retired: day(1) })
  expect broken_from(retired, "", db => set_status(edit db, :lapsed("Retired."))) is none
  expect broken_from(retired, "", db => open_sale(edit db, 80_000, 43)) == due_rule

  not_due = anns_offer(50, 70_000, :lapsed("Retired."))
  expect broken_from(retired, "", db => db.offers.put((1, 2), not_due)) == due_rule
}

test "an approved offer only goes back for review if it's due, and its badge has grown" {
  user_id = each("", "ann")
  expect broken_from(approved_at(19), user_id, db => set_status(edit db, :submitted)) is none
  for badge in [none, some(20)] {
    expect broken_from(approved_at(badge), user_id, db => set_status(edit db, :submitted))
      == due_rule
  }

  var early = sample_state()
  early.offers.put((1, 2), anns_offer(50, 70_000, :approved, approved_badge: 5))
  returned = anns_offer(50, 70_000, :submitted)
  expect broken_from(early, user_id, db => db.offers.put((1, 2), returned)) == due_rule
}

// ## Campaigns

const promo = Campaign {
  name: "Promo",
  deadline: day(45),
  opens: day(50),
  closes: day(53),
  least_discount: 20,
}

fn with_campaign(campaign: Campaign) -> State {
  var db = sample_state()
  db.catalog.campaigns.insert(1, campaign)
  db
}

const planning_rule = "a manager sets a campaign up, and can only call it off before it opens"

test "only a manager who has no shop sets a campaign up, with its times in order" {
  expect broken("bo", manager, db => db.catalog.campaigns.put(1, promo)) is none
  expect broken("bo", db => db.catalog.campaigns.put(1, promo)) == planning_rule
  expect broken("ann", manager, db => db.catalog.campaigns.put(1, promo)) == planning_rule
  for wrong in [
    Campaign { ..promo, deadline: day(today) },
    Campaign { ..promo, deadline: day(51) },
    Campaign { ..promo, closes: day(50) },
    Campaign { ..promo, closes: day(81) },
  ] {
    expect broken("bo", manager, db => db.catalog.campaigns.put(1, wrong)) == planning_rule
  }
}

test "a campaign can only be called off, before it opens, and for good" {
  (off, due) = (Campaign { ..promo, is_called_off: true }, Campaign { ..promo, opens: day(today) })
  expect broken_from(with_campaign(promo), "bo", manager, db => db.catalog.campaigns.put(1, off))
    is none
  expect broken_from(with_campaign(promo), "bo", manager, db => db.catalog.campaigns.remove(1))
    == planning_rule
  for (was, next) in [
    (promo, Campaign { ..promo, least_discount: 10 }),
    (off, promo),
    (due, Campaign { ..due, is_called_off: true }),
  ] {
    expect broken_from(with_campaign(was), "bo", manager, db => db.catalog.campaigns.put(1, next))
      == planning_rule
  }
}

test "a new campaign's name reads like no coming or running one's" {
  twin = Campaign { ..promo, name: " PROMO" }
  expect broken_from(with_campaign(promo), "bo", manager, db => db.catalog.campaigns.put(2, twin))
    == "a new campaign's name reads like no coming or running one's"
}

fn anns_entry(
  campaign: Campaign,
  price: Int,
  status: offer.Status,
  approved_badge: Int? = none,
) -> Private<Offer> {
  Private("ann", Offer { terms: campaign.terms_at(price), status, approved_badge, campaign_id: 1 })
}

// Ann's only offer is this entry.
fn with_entry(campaign: Campaign, entry: Private<Offer>) -> State {
  var db = State { catalog: with_campaign(campaign).catalog }
  db.offers.insert((1, 1), entry)
  db
}

test "an entry keeps its campaign, and that one's times" {
  (rule, draft) =
    ("an entry keeps its campaign, and that one's times", anns_entry(promo, 80_000, :draft))
  before = with_entry(promo, draft)
  expect broken_from(before, "ann", db => db.offers.put((1, 1), anns_entry(promo, 70_000, :draft)))
    is none
  expect broken_from(before, "ann", db => db.offers.put((1, 2), anns_entry(promo, 5, :submitted)))
    is none
  expect broken_from(before, "ann", db => db.offers.put((1, 1), anns_offer(50, 80_000, :draft)))
    == rule
  expect broken_from(with_campaign(promo), "ann", db => db.offers.put((1, 2), draft)) == rule
  expect broken("ann", db => db.offers.put((1, 9), draft)) == rule

  moved = each(Campaign { ..promo, opens: day(49) }, Campaign { ..promo, closes: day(54) })
  expect broken_from(
    before,
    "ann",
    db => db.offers.put((1, each(1, 2)), anns_entry(moved, 5, :draft)),
  ) == rule
}

test "no entry is changed or submitted from its deadline on" {
  closed = Campaign { ..promo, deadline: day(today) }
  before = with_entry(closed, anns_entry(closed, 80_000, :sent_back("No.")))
  expect broken_from(
    before,
    "ann",
    db => db.offers.put((1, 1), anns_entry(closed, 80_000, :canceled)),
  ) is none
  late = anns_entry(closed, 80_000, each<offer.Status>(:draft, :submitted))
  expect broken_from(before, "ann", db => db.offers.put((1, each(1, 2)), late))
    == "no entry is changed or submitted from its deadline on"
}

test "no entry is approved under its least discount" {
  before = with_entry(promo, anns_entry(promo, 80_000, :submitted))
  badge = each(19, 20)
  approval = anns_entry(promo, 80_000, :approved, approved_badge: badge)
  found = broken_from(before, "bo", manager, db => db.offers.put((1, 1), approval))
  expect if badge == 20 {
    found is none
  } else {
    found == "no entry is approved under its least discount"
  }
}

const due_promo = Campaign { ..promo, deadline: day(30), opens: day(today), closes: day(43) }

// The entry was approved for `due_promo`, whatever the saved campaign says.
fn due_entry(saved: Campaign, price: Int) -> State {
  with_entry(saved, anns_entry(due_promo, price, :approved, approved_badge: 20))
}

fn open_entry(edit db: State, price: Int, campaign_id: Int? = 1) {
  sale = Sale { ..rice_sale, price, campaign_id }
  db.catalog.record(1, day(today), 100_000, sale)
  db.offers.put((1, 1), anns_entry(due_promo, price, :opened(sale)))
}

test "a campaign's sale has its discount and times, and is no new listing's" {
  rule = "a campaign's sale has its discount and times, and is no new listing's"
  expect broken_from(due_entry(due_promo, 80_000), "", db => open_entry(edit db, 80_000)) is none
  expect broken_from(due_entry(due_promo, 80_001), "", db => open_entry(edit db, 80_001)) == rule

  var new_listing = due_entry(due_promo, 80_000)
  new_listing.catalog.prices.put((1, 0), regular(today - 29, 100_000))
  for before in [
    new_listing,
    due_entry(Campaign { ..due_promo, is_called_off: true }, 80_000),
    due_entry(Campaign { ..due_promo, opens: day(41) }, 80_000),
    due_entry(Campaign { ..due_promo, closes: day(42) }, 80_000),
  ] {
    expect broken_from(before, "", db => open_entry(edit db, 80_000)) == rule
  }
}

test "an entry opens under its own campaign's name, and only lapses if it falls short" {
  other_id = each<Int?>(none, 2)
  expect broken_from(
    due_entry(due_promo, 80_000),
    "",
    db => open_entry(edit db, 80_000, campaign_id: other_id),
  ) == "an offer opens as approved, and never early"

  price = each(80_000, 80_001)
  lapsed = anns_entry(due_promo, price, :lapsed("Too dear."))
  found = broken_from(due_entry(due_promo, price), "", db => db.offers.put((1, 1), lapsed))
  expect if price == 80_001 { found is none } else { found == due_rule }
}

// With no item in `before`, the invariants are tried as they are at a start.
test "a build doesn't start on rows that aren't valid" {
  var (stray_offer, gap) = (State {}, State {})
  set_status(edit stray_offer, :draft)
  gap.catalog.prices.put((1, 1), regular(0, 100_000))
  expect broken_from(stray_offer, "", _ => {}) == "an offer's owner sells its item"
  expect broken_from(gap, "", _ => {}) == "a history is in order, with no gaps"
}
