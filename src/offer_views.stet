// Offers as their seller and the managers see them.
import calls { Seen }
import server/backend { Now, User }
import ../share/findings { Finding }
import ../share/forecast { Forecast, Terms }
import ../share/history { Entry, Sale }
import ./access { Action }
import ./board { Listing }
import ./market
import ./offer { Offer, OfferKey, Phase }
import ./state { State }

// All that a decision on an offer depends on. The page sends this back with the decision, which is
// refused if any of it has changed since.
pub data Proposal {
  item_id: Int,
  number: Int,
  terms: Terms,
  phase: Phase,
  regular: Int,
  lowest_before: Int,
}

pub fn Proposal.key(self) -> OfferKey { (@item_id, @number) }

// Until the offer opens, `sale` and `findings` are a forecast. `note` says why it was sent back, or
// didn't open.
pub data ShownOffer {
  proposal: Proposal,
  listing: Listing,
  sale: Sale,
  findings: List<Finding>,
  note: Text,
  actions: List<Action>,
}

// `history` is the item's, continued up to this offer.
pub data OfferPage { offer: ShownOffer, history: List<Entry>, as_of: Moment }

// A seller gets their own offers, and a manager all that have been submitted.
export query list(user: User, db: State, now: Now) -> List<ShownOffer> {
  access.visible_offers(db, user).map(((key, offer)) => shown(db, user, key, offer, now))
}

export query on_item(user: User, db: State, now: Now, item_id: Int) -> List<ShownOffer> {
  access.offers_on(db, user, item_id).map(((key, offer)) => shown(db, user, key, offer, now))
}

export query one(user: User, db: State, now: Now, item_id: Int, number: Int) -> OfferPage {
  key = (item_id, number)
  offer = access.offer(db, user, key)
  OfferPage {
    offer: shown(db, user, key, offer, now),
    history: forecast_of(db, user, key, offer, now).entries,
    as_of: market.as_of(now),
  }
}

pub fn shown(db: State, user: User, key: OfferKey, offer: Offer, now: Moment) -> ShownOffer {
  (item_id, number) = key
  Forecast { entries, regular, sale } = forecast_of(db, user, key, offer, now)
  phase = db.phase_of(key, offer, now)
  ShownOffer {
    proposal: Proposal {
      item_id,
      number,
      terms: offer.terms,
      phase,
      regular,
      lowest_before: sale.lowest_before,
    },
    listing: Listing(db.catalog, item_id, db.catalog.item(item_id), now),
    sale,
    findings: findings.of(entries, sale),
    note: match offer.status {
      :sent_back(reason) => reason
      :lapsed(reason) => reason
      _ if db.catalog.is_retired(item_id) => "The item was taken off the board."
      else => ""
    },
    actions: access.allowed_actions(db, user, phase),
  }
}

fn forecast_of(db: State, user: User, key: OfferKey, offer: Offer, now: Moment) -> Forecast {
  entries = db.catalog.history_of(key.0)
  if offer.status is :opened(sale) {
    opening = entries.first_where(entry => entry.sale?.opened == sale.opened)
      else panic("opening an offer records its sale")
    return Forecast { regular: opening.regular, entries, sale }
  }

  Forecast(entries, approved_terms(db, user, key.0), offer.terms, market.as_of(now))
}

fn approved_terms(db: State, user: User, item_id: Int) -> List<Terms> {
  access.offers_on(db, user, item_id)
    .filter(((_, offer)) => offer.status is :approved)
    .map(((_, offer)) => offer.terms)
}

// Returns the offer that the user is deciding on, if they may, and if it's still as they saw it.
pub fn to_decide(
  db: State,
  user: User,
  seen: Seen<Proposal>,
  action: Action,
  now: Moment,
) -> Offer {
  claim if succeeds {
    access.is_ready_to(action, db, seen.value.key(), result, now)
  }

  claim if succeeds { access.has_right_to(action, db, user, seen.value.key()) }

  key = seen.value.key()
  offer = access.offer_to(action, db, user, key, now)
  seen.check_unchanged(shown(db, user, key, offer, now).proposal)
  offer
}
