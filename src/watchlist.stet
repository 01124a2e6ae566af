// The items that a member is keeping an eye on.
import server/backend { Now, Tx, User }
import ./access
import ./board { Card, Listing }
import ./catalog { Catalog }
import ./state { State, Watch }

// `price_then` is what the item cost when the member began watching it.
pub data Watched { card: Card, price_then: Int, since: Moment }

// The newest come first.
export query list(user: User, db: State, now: Now) -> List<Watched> {
  claim if succeeds {
    every watched in result { watched.card.listing.is_true_to(db.catalog, now) }
  }

  with_cards(db.catalog, access.own_watches(db, user), now)
}

fn with_cards(catalog: Catalog, watches: [(Int, Watch)], now: Moment) -> List<Watched> {
  claim if succeeds {
    every watched in result { watched.card.listing.is_true_to(catalog, now) }
  }

  var found = List<Watched>()
  for (id, watch) in watches {
    if catalog.is_retired(id) { continue }
    card = Card(catalog, Listing(catalog, id, catalog.item(id), now), now)
    found.push(Watched { card, price_then: watch.price, since: watch.since })
  }

  found.sorted_by(watched => watched.since).reversed()
}

// It's none for a visitor, who has no watchlist.
export query has(user: User?, db: State, item_id: Int) -> Bool? by anyone {
  db.watches.has(access.watch_key(try user, item_id))
}

export mutation add(user: User, edit db: State, edit tx: Tx, item_id: Int) {
  _ = db.catalog.item_on_board(item_id)
  key = access.watch_key(user, item_id)
  if db.watches.has(key) { return }
  db.watches.insert(key, Watch {
    since: tx.now,
    price: db.catalog.latest(item_id).price_at(tx.now),
  })
}

export mutation remove(user: User, edit db: State, item_id: Int) {
  db.watches.remove(access.watch_key(user, item_id))
}
