// What anyone can read, with or without an account.
import server/backend { Now, User }
import ../share/history { Entry }
import ./board { Board, Filter, Listing }
import ./catalog { Catalog }
import ./state { State }

// `as_of` is the end of the current minute. An exact time would make every reply a new one.
pub data ItemPage {
  listing: Listing,
  description: Text,
  retired: Moment?,
  history: List<Entry>,
  as_of: Moment,
}

pub fn ItemPage.new(catalog: Catalog, id: Int, now: Moment) -> ItemPage {
  saved = catalog.item(id)
  ItemPage {
    listing: Listing(catalog, id, saved, now),
    description: saved.description,
    retired: saved.retired,
    history: catalog.history_of(id),
    as_of: now.round_down(1m) + 1m,
  }
}

export query browse(_user: User?, db: State, now: Now, filter: Filter) -> Board by anyone {
  Board(db.catalog, filter, now)
}

export query item(_user: User?, db: State, now: Now, id: Int) -> ItemPage by anyone {
  ItemPage(db.catalog, id, now)
}
