// These tests break each rule in `State.rules` on purpose. The mutations never do, so nothing else
// would notice if a rule were weakened or removed.
import ../share/forecast { three_days_from }
import ../share/history { day, regular }
import ./catalog { Item, Shop }

const today = 40
const rice = Item { seller_id: "ann", name: "Rice", kind: :staples }

// Ann has a shop, and has sold rice in it since day 0.
fn sample_state() -> State {
  var sample = State {}
  sample.catalog.shops.insert("ann", Shop { name: "Toko Ann", city: "Solo" })
  sample.catalog.items.insert(1, rice)
  sample.catalog.record(1, day(0), 100_000, none)
  sample
}

fn is_allowed(user_id: Str, role: Int = 0, make_edit: fn(edit State)) -> Bool {
  before = sample_state()
  var after = copy before, tx = saved_state.fake_tx(user_id, day(today), role)
  make_edit(edit after)
  saved_state.run_rules(before, after, edit tx)
  tx.broken_rule is none
}

test "only staff can set someone else's name" {
  expect is_allowed("ann", db => db.names.put("ann", "Ann"))
  expect not is_allowed("bo", db => db.names.put("ann", "Ann"))
  expect is_allowed("bo", Role.manager.rank(), db => db.names.put("ann", "Ann"))
}

test "a member opens their own shop, and it then stays" {
  shop = Shop { name: "Toko Baru", city: "Bogor" }
  expect is_allowed("bo", db => db.catalog.shops.put("bo", shop))
  expect not is_allowed("bo", db => db.catalog.shops.put("cy", shop))
  expect not is_allowed("ann", db => db.catalog.shops.put("ann", shop))
  expect not is_allowed("ann", db => db.catalog.shops.remove("ann"))
}

test "an item keeps its name and shop" {
  expect is_allowed("ann", db => db.catalog.items.put(1, Item { ..rice, description: "New crop" }))
  expect not is_allowed("ann", db => db.catalog.items.put(1, Item { ..rice, name: "Less rice" }))
  expect not is_allowed("bo", db => db.catalog.items.put(1, Item { ..rice, seller_id: "bo" }))
  expect not is_allowed("ann", db => db.catalog.items.remove(1))
}

test "only its seller lists an item or sets its price" {
  role = each(Role.all).rank()
  expect not is_allowed("bo", role, db => db.catalog.items.put(2, rice))
  expect not is_allowed("bo", role, db => db.catalog.items.put(1, Item { ..rice, kind: :toys }))
  expect not is_allowed("bo", role, db => db.catalog.record(1, day(today), 5, none))
}

test "nobody changes, removes or backdates a price" {
  expect is_allowed("ann", db => db.catalog.record(1, day(today), 200_000, none))
  expect not is_allowed(
    "ann",
    db => db.catalog.record(1, day(today) + each(-1ms, 1ms), 200_000, none),
  )
  expect not is_allowed(
    "ann",
    db => db.catalog.prices.put((1, each(-1, 0, 2)), regular(today, 200_000)),
  )
  expect not is_allowed("ann", db => db.catalog.prices.remove((1, 0)))
}

test "an offer belongs to its item's seller" {
  draft = Offer { terms: three_days_from(50, 80_000) }
  expect is_allowed("ann", db => db.offers.put((1, 9), Private("ann", draft)))
  expect not is_allowed("ann", db => db.offers.put((1, 9), Private("bo", draft)))
  expect not is_allowed("bo", db => db.offers.put((1, 9), Private(each("ann", "bo"), draft)))
}
