// A seller's own items, and their regular prices.
import calls { Edit }
import server/backend { Now, Tx, User }
import ../share/goods { Kind }
import ../share/history { thirty_days }
import ../share/rupiah { Rupiah, TypedPrice }
import ./access
import ./board { Listing }
import ./catalog { Catalog, Description, Item, ItemName }
import ./market
import ./names { check_is_legible }
import ./state { State }
import ./validity

// What can be edited. An item's name can't, or a costly item's history could be handed to a cheap
// one.
pub data Details { kind: Kind, description: Description }

// `recent_low` is what an offer that opened now would be measured from.
pub data OwnItem { listing: Listing, details: Details, regular: TypedPrice, recent_low: Int }

pub fn details_of(item: Item) -> Details {
  Details { kind: item.kind, description: item.description }
}

fn OwnItem.new(catalog: Catalog, id: Int, item: Item, now: Moment) -> OwnItem {
  OwnItem {
    listing: Listing(catalog, id, item, now),
    details: details_of(item),
    regular: TypedPrice { amount: catalog.latest(id).regular },
    recent_low: market.recent_low(catalog, id, now).price,
  }
}

export query list(user: User, db: State, now: Now) -> List<OwnItem> {
  access.own_item_ids(db, user)
    .filter(id => not db.catalog.is_retired(id))
    .map(id => OwnItem(db.catalog, id, db.catalog.item(id), now))
}

export query one(user: User, db: State, now: Now, id: Int) -> OwnItem {
  OwnItem(db.catalog, id, access.own_item(db, user, id), now)
}

export mutation add(
  user: User,
  edit db: State,
  edit tx: Tx,
  name: ItemName,
  price: TypedPrice,
  details: Details,
) -> Int {
  access.check_may_list(db, user)
  check_is_legible(name, "name")
  check_name_is_free(db, user, name, tx.now)
  id = db.catalog.items.size() + 1
  Details { kind, description } = details
  db.catalog.items.insert(id, Item { seller_id: user.id, name, kind, description })
  db.catalog.record(id, tx.now, price.amount, none)
  id
}

// Listing an item afresh would be an easy way to shed its history.
fn check_name_is_free(db: State, user: User, name: Str, now: Moment) {
  for other in db.catalog.items_named(user.id, name) {
    if (other.retired else now) > now - thirty_days {
      fail calls.invalid(
        "You've had an item with that name on the board in the last 30 days.",
        field: "name",
      )
    }
  }
}

export mutation describe(
  user: User,
  edit db: State,
  edit tx: Tx,
  id: Int,
  change: Edit<Details>,
) -> Details {
  item = access.own_item(db, user, id)
  details = change.over(details_of(item))
  if details == details_of(item) { return details }
  if access.offers_on(db, user, id)
      .any(((_, offer)) => offer.holds_the_goods(db.catalog, id, tx.now)) {
    fail calls.invalid(
      "The kind and the description can't change while an offer is awaiting review, approved or running, since a manager approves it for those goods."
    )
  }

  // A clock that's been set back mustn't cut short the warning of an earlier change.
  details_changed = max(tx.now, item.details_changed else tx.now)
  Details { kind, description } = details
  db.catalog.items.put(id, Item { ..item, kind, description, details_changed })
  details
}

export mutation set_price(
  user: User,
  edit db: State,
  edit tx: Tx,
  id: Int,
  change: Edit<TypedPrice>,
) -> TypedPrice {
  _ = access.own_item(db, user, id)
  price = change.over(TypedPrice { amount: db.catalog.latest(id).regular })
  record_price(edit db, id, price.amount, tx.now)
  price
}

// A running offer carries on, so the regular price has to stay above it.
pub inline fn record_price(
  edit db: State,
  id: Int,
  regular: Rupiah,
  now: Moment,
  is_undo: Bool = false,
) {
  latest = db.catalog.latest(id)
  running = latest.sale_at(now)
  if running is some(sale) and regular <= sale.price {
    fail calls.invalid(
      "That isn't above the running offer's {rupiah.text(sale.price)}. End the offer first."
    )
  }

  if regular != latest.regular {
    db.catalog.record(id, now, regular, running, is_undo: is_undo)
    proof validity.repriced_sales_agree(old db, db, id, now)
  }
}

pub data Rights { may_manage: Bool = false, may_retire: Bool = false }

// Says which buttons an item's public page should have for this user.
export query rights(user: User?, db: State, id: Int) -> Rights by anyone {
  member = user else return Rights {}
  item = db.catalog.item(id)
  if item.retired is not none { return Rights {} }
  Rights {
    may_manage: access.may_manage(member, item),
    may_retire: access.may_retire(db, member, item),
  }
}

// Takes an item off the board for good. Its history stays saved.
export mutation retire(user: User, edit db: State, edit tx: Tx, id: Int) {
  item = access.item_to_retire(db, user, id)
  if db.catalog.latest(id).sale_at(tx.now) is not none {
    fail calls.invalid("This item has an offer running. End the offer first.")
  }

  db.catalog.items.put(id, Item { ..item, retired: tx.now })
}
