// The rules on listing an item, changing its details and retiring it.
import server/private_rows { Private }
import server/saved_state { Tx }
import ../catalog { Catalog, Item }
import ../offer { Offer, OfferKey, Offers }
import ../state { State }
import ../validity { is_valid }
import ./saved_rows { inside, is_called_off, is_manager }

pub fn check(before: State, after: State, edit tx: Tx) {
  Catalog { shops, items, prices, campaigns: _ } = after.catalog

  same_item = items.all_changes(before.catalog.items, (_, old_item, new_item) => {
    is_same_item(old_item, new_item)
  })

  kept_same_item = tx.keeps_rule("an item keeps its name and shop, and retires for good", same_item)
  proved require kept_same_item

  own_items = items.all_changes(before.catalog.items, (_, old_item, new_item) => {
    is_sellers_item(before, tx, old_item, new_item)
  })

  kept_own_items = tx.keeps_rule("only its seller lists or edits an item", own_items)
  proved require kept_own_items

  same_goods = items.all_changes(before.catalog.items, (id, old_item, new_item) => {
    keeps_offered_goods(before, tx, id, old_item, new_item)
  })

  tx.guard_rule("the goods stay the same while an offer is under way", same_goods)
  if not tx.skips_proof {
    proved require if is_valid(before) { same_goods }
  }

  dated_details = items.all_changes(before.catalog.items, (_, old_item, new_item) => {
    dates_changed_details(tx, old_item, new_item)
  })

  kept_dated_details =
    tx.keeps_rule("an item has the date of its latest change of details", dated_details)
  proved require kept_dated_details

  // One item without these would take down the whole board.
  shop_and_price = items.all_changes(before.catalog.items, (id, old_item, new_item) => {
    if old_item is not none { return true }
    new_item is some(item) and shops.has(item.seller_id) and prices.count_under(id) > 0
  })

  kept_shop_and_price = tx.keeps_rule("an item is listed with a shop and a price", shop_and_price)
  proved require kept_shop_and_price
}

fn is_same_item(old_item: Item?, new_item: Item?) -> Bool {
  was = old_item else return true
  item = new_item else return false
  was.retired is none and item.name == was.name and item.seller_id == was.seller_id
}

// All that a manager can do to an item is retire it.
fn is_sellers_item(before: State, tx: Tx, old_item: Item?, new_item: Item?) -> Bool {
  if new_item?.seller_id == tx.user_id { return true }
  is_manager(before, tx) and old_item is some(was) and new_item == Item { ..was, retired: tx.now }
}

fn keeps_offered_goods(
  before: State,
  tx: Tx,
  item_id: Int,
  old_item: Item?,
  new_item: Item?,
) -> Bool {
  was = old_item else return true
  item = new_item else return true
  (item.kind == was.kind and item.description == was.description)
    or not has_offer_under_way(before.catalog, before.offers, item_id, tx.now)
}

fn has_offer_under_way(catalog: Catalog, offers: Offers, item_id: Int, now: Moment) -> Bool {
  claim if result {
    any key: OfferKey {
      key.0 == item_id and is_under_way(catalog, item_id, offers.row(key), now)
    }
  }

  offers.all()
    .under(item_id)
    .keys()
    .any(key => is_under_way(catalog, item_id, offers.get(key), now))
}

fn is_under_way(catalog: Catalog, item_id: Int, row: Private<Offer>?, now: Moment) -> Bool {
  offer = inside(row) else return false
  match offer.status {
    :submitted => now < offer.terms.closes and not is_called_off(catalog, offer)
    :approved => not is_called_off(catalog, offer)
    :opened(sale) => catalog.present(item_id, now) < sale.closes
    else => false
  }
}

// A change is dated now, unless the one before has a later date. Nothing else moves that date.
fn dates_changed_details(tx: Tx, old_item: Item?, new_item: Item?) -> Bool {
  item = new_item else return true
  was = old_item else return item.details_changed is none
  is_same = item.kind == was.kind and item.description == was.description
  keeps_date = is_same or (was.details_changed is some(last) and last > tx.now)
  if keeps_date {
    item.details_changed == was.details_changed
  } else {
    item.details_changed == tx.now
  }
}
