// These tests break each rule in `State.rules` on purpose. The mutations never do, so nothing else
// would notice if a rule were weakened or removed.
import ../share/forecast { three_days_from }
import ../share/history { Sale, day, regular }
import ./catalog { Item, Shop }

const today = 40
const rice = Item { seller_id: "ann", name: "Rice", kind: :staples }

fn anns_offer(opening_day: Int, price: Int, status: offer.Status) -> Private<Offer> {
  Private("ann", Offer { terms: three_days_from(opening_day, price), status })
}

// Ann has a shop, and has sold rice in it since day 0. Of her offers, the first is approved and
// due, the second is approved for later, and the third is due but only submitted.
fn sample_state() -> State {
  var sample = State {}
  sample.catalog.shops.insert("ann", Shop { name: "Toko Ann", city: "Solo" })
  sample.catalog.items.insert(1, rice)
  sample.catalog.record(1, day(0), 100_000, none)
  sample.offers.insert((1, 1), anns_offer(today, 80_000, :approved))
  sample.offers.insert((1, 2), anns_offer(50, 70_000, :approved))
  sample.offers.insert((1, 3), anns_offer(today, 60_000, :submitted))
  sample
}

fn is_allowed(user_id: Str, role: Int = 0, make_edit: fn(edit State)) -> Bool {
  is_allowed_from(sample_state(), user_id, role, make_edit)
}

fn is_allowed_from(before: State, user_id: Str, role: Int, make_edit: fn(edit State)) -> Bool {
  var after = copy before, tx = saved_state.fake_tx(user_id, day(today), role)
  make_edit(edit after)
  saved_state.run_rules(before, after, edit tx)
  tx.broken_rule is none
}

test "only staff can set someone else's name" {
  expect is_allowed("ann", db => db.names.put("ann", "Ann"))
  expect not is_allowed("bo", db => db.names.put("ann", "Ann"))
  expect is_allowed("bo", Role.manager.rank(), db => db.names.put("ann", "Ann"))
}

test "only its owner changes a watchlist" {
  watch = Watch { since: day(today), price: 100_000 }
  expect is_allowed("bo", db => db.watches.put(("bo", 1), watch))
  expect not is_allowed("ann", db => db.watches.put(("bo", 1), watch))
}

test "a member opens their own shop, and it then stays" {
  shop = Shop { name: "Toko Baru", city: "Bogor" }
  expect is_allowed("bo", db => db.catalog.shops.put("bo", shop))
  expect not is_allowed("bo", db => db.catalog.shops.put("cy", shop))
  expect not is_allowed("ann", db => db.catalog.shops.put("ann", shop))
  expect not is_allowed("ann", db => db.catalog.shops.remove("ann"))
}

test "an item keeps its name and shop" {
  expect is_allowed("ann", db => db.catalog.items.put(1, Item { ..rice, description: "New crop" }))
  expect not is_allowed("ann", db => db.catalog.items.put(1, Item { ..rice, name: "Less rice" }))
  expect not is_allowed("bo", db => db.catalog.items.put(1, Item { ..rice, seller_id: "bo" }))
  expect not is_allowed("ann", db => db.catalog.items.remove(1))
}

test "only its seller lists an item or sets its price" {
  role = each(Role.all).rank()
  expect not is_allowed("bo", role, db => db.catalog.items.put(2, rice))
  expect not is_allowed("bo", role, db => db.catalog.items.put(1, Item { ..rice, kind: :toys }))
  expect not is_allowed("bo", role, db => db.catalog.record(1, day(today), 5, none))
}

test "a manager can retire an item, and nobody can bring it back" {
  retired = Item { ..rice, retired: day(today) }
  expect is_allowed("bo", Role.manager.rank(), db => db.catalog.items.put(1, retired))
  expect not is_allowed("bo", db => db.catalog.items.put(1, retired))

  var later = sample_state()
  later.catalog.items.put(1, retired)
  expect not is_allowed_from(later, "ann", 0, db => db.catalog.items.put(1, rice))
}

test "nobody changes, removes or backdates a price" {
  expect is_allowed("ann", db => db.catalog.record(1, day(today), 200_000, none))
  expect not is_allowed(
    "ann",
    db => db.catalog.record(1, day(today) + each(-1ms, 1ms), 200_000, none),
  )
  expect not is_allowed(
    "ann",
    db => db.catalog.prices.put((1, each(-1, 0, 2)), regular(today, 200_000)),
  )
  expect not is_allowed("ann", db => db.catalog.prices.remove((1, 0)))
}

test "a price isn't dated earlier than the one before it" {
  var ahead = sample_state()
  ahead.catalog.record(1, day(today + 1), 50_000, none)
  expect not is_allowed_from(
    ahead,
    "ann",
    0,
    db => db.catalog.prices.put((1, 2), regular(today, 5)),
  )
}

test "an offer belongs to its item's seller" {
  draft = Offer { terms: three_days_from(50, 80_000) }
  expect is_allowed("ann", db => db.offers.put((1, 9), Private("ann", draft)))
  expect not is_allowed("ann", db => db.offers.put((1, 9), Private("bo", draft)))
  expect not is_allowed("bo", db => db.offers.put((1, 9), Private(each("ann", "bo"), draft)))
}

test "only its seller sets an offer's terms" {
  cheaper = anns_offer(today, 5, :draft)
  expect is_allowed("ann", db => db.offers.put((1, 3), cheaper))
  expect not is_allowed("bo", Role.admin.rank(), db => db.offers.put((1, 3), cheaper))
}

test "a manager approves just what was submitted" {
  (manager, approval) = (Role.manager.rank(), anns_offer(today, 60_000, :approved))
  expect is_allowed("bo", manager, db => db.offers.put((1, 3), approval))
  expect not is_allowed("bo", db => db.offers.put((1, 3), approval))
  expect not is_allowed("ann", manager, db => db.offers.put((1, each(1, 3, 9)), approval))
}

fn open_sale(edit db: State, price: Int, closing_day: Int, lowest_before: Int = 100_000) {
  sale = Sale { price, lowest_before, opened: day(today), closes: day(closing_day) }
  db.catalog.record(1, day(today), 100_000, sale)
}

test "an offer opens as approved, and never early" {
  expect is_allowed("", db => open_sale(edit db, 80_000, 43))
  (price, closing_day) = each((79_000, 43), (80_000, 44), (70_000, 53), (60_000, 43))
  expect not is_allowed(each("", "ann"), db => open_sale(edit db, price, closing_day))
}

test "an item has one offer running at a time" {
  var running = sample_state()
  open_sale(edit running, 90_000, 41)
  expect not is_allowed_from(running, "", 0, db => open_sale(edit db, 80_000, 43))
}

test "a badge starts from the thirty days' lowest price" {
  expect not is_allowed("", db => open_sale(edit db, 80_000, 43, lowest_before: 100_001))
}
