import server/private_rows { Private }
import ../share/forecast { three_days_from }
import ../share/history { day, regular }
import ./catalog { Item }
import ./offer { Offer }

test "an offer's owner has to sell its item" {
  var db = State {}
  db.catalog.items.insert(1, Item { seller_id: "ann", name: "Rice", kind: :staples })
  (owner, item_id) = (each("ann", "bo"), each(1, 2))
  db.offers.insert((item_id, 1), Private(owner, Offer { terms: three_days_from(40, 80_000) }))
  expect check_owners(db) == (owner == "ann" and item_id == 1)
}

test "a history has to be numbered from 0, with no gaps, and oldest first" {
  var catalog = Catalog {}
  for item_id in [1, 2, 1] { catalog.record(item_id, day(5), 100_000, none) }
  expect check_order(catalog)

  (place, dated) = each((-1, 0), (3, 6), (2, 4))
  catalog.prices.put((1, place), regular(dated, 50_000))
  expect not check_order(catalog)
}
