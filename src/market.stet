// What anyone can read, with or without an account.
import server/backend { Now, User }
import ../share/history { Entry }
import ./board { Board, Filter, Listing }
import ./catalog { Catalog }
import ./state { State }

// The end of the current minute, which a reply gives as the time. With the exact time in it, a page
// that's following changes would be sent every reply again and again.
pub fn as_of(now: Moment) -> Moment { now.round_down(1m) + 1m }

pub data ItemPage {
  listing: Listing,
  description: Text,
  retired: Moment?,
  history: List<Entry>,
  as_of: Moment,
}

pub fn ItemPage.new(catalog: Catalog, id: Int, now: Moment) -> ItemPage {
  saved = catalog.item(id)
  ItemPage {
    listing: Listing(catalog, id, saved, now),
    description: saved.description,
    retired: saved.retired,
    history: catalog.history_of(id),
    as_of: as_of(now),
  }
}

export query browse(_user: User?, db: State, now: Now, filter: Filter) -> Board by anyone {
  Board(db.catalog, filter, now)
}

export query item(_user: User?, db: State, now: Now, id: Int) -> ItemPage by anyone {
  ItemPage(db.catalog, id, now)
}
