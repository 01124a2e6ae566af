import server/private_rows { Private }
import ../share/campaign { Campaign }
import ../share/forecast { three_days_from }
import ../share/history { Sale, day, regular }
import ./catalog { Item }

const rice = Item { seller_id: "ann", name: "Rice", kind: :staples }

test "an offer's owner has to sell its item" {
  var db = State {}
  db.catalog.items.insert(1, rice)
  (owner, item_id) = (each("ann", "bo"), each(1, 2))
  db.offers.insert((item_id, 1), Private(owner, Offer { terms: three_days_from(40, 80_000) }))
  expect check_owners(db) == (owner == "ann" and item_id == 1)
}

test "a history has to be an item's, numbered from 0, with no gaps, and oldest first" {
  var catalog = Catalog {}
  for item_id in [1, 2, 1] { catalog.record(item_id, day(5), 100_000, none) }
  expect not check_order(catalog)
  for id in [1, 2] { catalog.items.insert(id, rice) }
  expect check_order(catalog)

  (place, dated) = each((-1, 0), (3, 6), (2, 4))
  catalog.prices.put((1, place), regular(dated, 50_000))
  expect not check_order(catalog)
}

const running = Sale { price: 80_000, lowest_before: 100_000, opened: day(40), closes: day(43) }

// The item's last entry is on day 40.
fn sales_pass(in_history: Sale?, in_offers: [Sale]) -> Bool {
  var db = State {}
  db.catalog.record(1, day(40), 100_000, in_history)
  for i, sale in in_offers {
    offer = Offer { terms: three_days_from(40, 80_000), status: :opened(sale) }
    db.offers.insert((1, i + 1), Private("ann", offer))
  }

  check_sales(db)
}

test "a running offer has to be its item's only one, and have its latest sale" {
  ended = Sale { ..running, closes: day(40) }
  expect sales_pass(running, [ended, running]) and sales_pass(none, [ended])
  expect not sales_pass(none, [running])
  expect not sales_pass(running, [running, running])
  expect not sales_pass(running, [Sale { ..running, lowest_before: 200_000 }])
}

test "an entry has to have its campaign's times, on an item that isn't new by then" {
  promo = Campaign {
    name: "Promo",
    deadline: day(35),
    opens: day(40),
    closes: day(43),
    least_discount: 20,
  }

  (listed, opening_day, campaign_id) = (each(10, 11), each(40, 41), each(1, 2))
  var db = State {}
  db.catalog.campaigns.insert(1, promo)
  db.catalog.record(1, day(listed), 100_000, none)
  db.offers.insert((1, 1), Private("ann", Offer {
    terms: three_days_from(opening_day, 5),
    campaign_id,
  }))

  expect check_entries(db) == ((listed, opening_day, campaign_id) == (10, 40, 1))
}
