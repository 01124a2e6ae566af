// What anyone can read, with or without an account.
import server/backend { Now, User }
import ../share/campaign { Campaign, Stage }
import ../share/forecast { earliest_opening }
import ../share/history { Entry, Low, lowest, thirty_days }
import ../share/rupiah { Rupiah }
import ./board { Board, Filter, Listing }
import ./catalog { Catalog }
import ./state { State }

// The end of the item's present minute, which a reply gives as the time. With the exact time in it,
// a page that's following changes would be sent every reply again and again. It's only for
// drawing up to, since thirty days that ended then would leave out prices that still count.
pub fn as_of(catalog: Catalog, id: Int, now: Moment) -> Moment {
  catalog.present(id, now).round_down(1m) + 1m
}

// The lowest price of the last thirty days, including the current one.
pub fn recent_low(catalog: Catalog, id: Int, now: Moment) -> Low {
  start = catalog.present(id, now) - thirty_days
  lowest(catalog.history_of(id), start, as_of(catalog, id, now))
    else panic("the last entry is before `as_of`")
}

// `recent_low_at` is to the minute, for the same reason as `as_of`.
pub data ItemPage {
  listing: Listing,
  description: Text,
  details_changed: Moment?,
  history: List<Entry>,
  recent_low: Rupiah,
  recent_low_at: Moment,
  as_of: Moment,
  earliest_opening: Moment,
}

pub fn ItemPage.new(catalog: Catalog, id: Int, now: Moment) -> ItemPage {
  saved = catalog.item_on_board(id)
  low = recent_low(catalog, id, now)
  entries = catalog.history_of(id)
  ItemPage {
    listing: Listing(catalog, id, saved, now),
    description: saved.description,
    details_changed: saved.details_changed,
    earliest_opening: earliest_opening(entries, now),
    history: entries,
    recent_low: low.price,
    recent_low_at: low.at.round_down(1m),
    as_of: as_of(catalog, id, now),
  }
}

export query browse(_user: User?, db: State, now: Now, filter: Filter) -> Board by anyone {
  claim succeeds and every card in result.cards { card.listing.is_true_to(db.catalog, now) }
  claim if succeeds and filter.campaign_id is some(id) {
    every card in result.cards { card.listing.sale?.campaign_id == id }
  }

  Board(db.catalog, filter, now)
}

export query item(_user: User?, db: State, now: Now, id: Int) -> ItemPage by anyone {
  claim succeeds == (db.catalog.items.row(id) is some(saved) and saved.retired is none)
  claim if succeeds {
    result.listing.id == id and result.listing.is_true_to(db.catalog, now)
  }

  claim if succeeds and db.catalog.is_in_order() { db.catalog.is_history_of(id, result.history) }

  // The page draws its table and its chart up to `as_of`, so each price has to begin before that.
  claim if succeeds {
    db.catalog.last_entry(id) is some(last) and last.at + 1us <= result.as_of
  }

  ItemPage(db.catalog, id, now)
}

pub data ShownCampaign { key id: Int, campaign: Campaign, stage: Stage }

pub fn ShownCampaign.new(id: Int, campaign: Campaign, now: Moment) -> ShownCampaign {
  ShownCampaign { id, campaign, stage: campaign.stage(now) }
}

pub fn all_campaigns(catalog: Catalog, now: Moment) -> List<ShownCampaign> {
  catalog.campaigns.all().to_list().map(((id, saved)) => ShownCampaign(id, saved, now))
}

// The coming and running campaigns, soonest opening first.
export query announced(_user: User?, db: State, now: Now) -> List<ShownCampaign> by anyone {
  all_campaigns(db.catalog, now)
    .filter(shown => shown.stage.is_announced)
    .sorted_by(shown => shown.campaign.opens)
}

export query one_campaign(_user: User?, db: State, now: Now, id: Int) -> ShownCampaign by anyone {
  saved = db.catalog.campaign(id)

  // Its page has to list the entries that the board has, even if the clock has been set back.
  ShownCampaign { id, campaign: saved, stage: db.catalog.stage_of(id, saved, now) }
}
