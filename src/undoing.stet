// Undoing a mistyped price. Shoppers have seen it, so it stays in the history, and the old price is
// recorded again after it.
import calls { Seen }
import server/backend { Now, Tx, User }
import ../share/rupiah { Rupiah }
import ./access
import ./catalog { Catalog }
import ./listings { record_price }
import ./state { State }

const time_to_undo = 10m

// `place` is that of the change's entry. It tells the change from a later one to the same price.
pub data Undo { item_id: Int, place: Int, back_to: Rupiah, until: Moment }

// Whether this is of its item's latest change, which is no first price and no undo, was made less
// than ten minutes ago, and replaced the price that it names.
spec fn Undo.is_open(self, catalog: Catalog, now: Moment) -> Bool {
  change = catalog.prices.row((@item_id, @place)) else return false
  catalog.is_latest_change(@item_id, @place)
    and @place > 0
    and not change.is_undo
    and catalog.prices.row((@item_id, @place - 1))?.regular == @back_to
    and @until == change.at + 10m
    and now < @until
}

// Whether the item is the user's, and on the board.
spec fn sells(catalog: Catalog, user: User, item_id: Int) -> Bool {
  catalog.items.row(item_id) is some(item) and item.seller_id == user.id and item.retired is none
}

// The Undo of the item's latest change, even if its time is up. A first price or an undo has none.
fn latest_undo(catalog: Catalog, item_id: Int) -> Undo? {
  place = catalog.place_of_latest_change(item_id)
  change = try catalog.prices.get((item_id, place))
  if place == 0 or change.is_undo { return none }
  previous = try catalog.prices.get((item_id, place - 1))
  Undo { item_id, place, back_to: previous.regular, until: change.at + time_to_undo }
}

export query offered(user: User, db: State, now: Now, id: Int) -> Undo? {
  claim succeeds == sells(db.catalog, user, id)
  claim if succeeds {
    every any_undo: Undo {
      (result == any_undo) == (any_undo.item_id == id and any_undo.is_open(db.catalog, now))
    }
  }

  _ = access.own_item(db, user, id)
  latest = try latest_undo(db.catalog, id)
  if now < latest.until { latest } else { none }
}

export mutation undo(user: User, edit db: State, edit tx: Tx, seen: Seen<Undo>) {
  claim succeeds == may_go_ahead(old db.catalog, user, seen.value, tx.now)
  claim if fails { identical(db, old db) }

  // A running offer is left as it was, and one that has closed doesn't come back.
  claim if succeeds {
    db.catalog.last_entry(seen.value.item_id) is some(last)
      and last.regular == seen.value.back_to
      and last.is_undo
      and last.sale == (old db).catalog.last_entry(seen.value.item_id)?.sale_at(tx.now)
      and identical(db.offers, old db.offers)
  }

  Undo { item_id, place: _, back_to, until } = seen.value
  _ = access.own_item(db, user, item_id)
  if latest_undo(db.catalog, item_id) != seen.value {
    fail calls.invalid(
      "The regular price has been changed again since this screen showed it, so nothing was undone."
    )
  }

  if tx.now >= until {
    fail calls.invalid("A price change can only be undone for ten minutes.")
  }

  record_price(edit db, item_id, back_to, tx.now, is_undo: true)
}

// Only a running offer that's too dear, or a clock that's behind, holds up a seller's open Undo.
spec fn may_go_ahead(catalog: Catalog, user: User, seen: Undo, now: Moment) -> Bool {
  last = catalog.last_entry(seen.item_id) else return false
  sells(catalog, user, seen.item_id)
    and seen.is_open(catalog, now)
    and (last.sale_at(now)?.price else 0) < seen.back_to
    and last.at <= now
}
