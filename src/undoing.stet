// Undoing a mistyped price. Shoppers have seen it, so it stays in the history, and the old price is
// recorded again after it.
import calls { Seen }
import server/backend { Now, Tx, User }
import ../share/rupiah { Rupiah }
import ./access
import ./catalog { Catalog }
import ./listings { record_price }
import ./state { State }

const time_to_undo = 10m

// `place` is that of the change's entry. It tells the change from a later one to the same price.
pub data Undo { item_id: Int, place: Int, back_to: Rupiah, until: Moment }

// The Undo of the item's latest change, even if its time is up. A first price or an undo has none.
fn latest_undo(catalog: Catalog, item_id: Int) -> Undo? {
  place = catalog.place_of_latest_change(item_id)
  change = try catalog.prices.get((item_id, place))
  if place == 0 or change.is_undo { return none }
  previous = try catalog.prices.get((item_id, place - 1))
  Undo { item_id, place, back_to: previous.regular, until: change.at + time_to_undo }
}

export query offered(user: User, db: State, now: Now, id: Int) -> Undo? {
  _ = access.own_item(db, user, id)
  latest = try latest_undo(db.catalog, id)
  if now < latest.until { latest } else { none }
}

export mutation undo(user: User, edit db: State, edit tx: Tx, seen: Seen<Undo>) {
  Undo { item_id, place: _, back_to, until } = seen.value
  _ = access.own_item(db, user, item_id)
  if latest_undo(db.catalog, item_id) != seen.value {
    fail calls.invalid(
      "The regular price has been changed again since this screen showed it, so nothing was undone."
    )
  }

  if tx.now >= until {
    fail calls.invalid("A price change can only be undone for ten minutes.")
  }

  record_price(edit db, item_id, back_to, tx.now, is_undo: true)
}
