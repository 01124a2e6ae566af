// Offers as their seller and the managers see them.
import calls { Seen }
import server/backend { Now, User }
import ../share/findings { Finding }
import ../share/forecast { Basis, Forecast, Terms }
import ../share/history { Entry, Sale }
import ../share/rupiah { Rupiah, percent_off }
import ./access { Action, ItemOffers, Situation, Standing }
import ./board { Listing }
import ./catalog { Catalog }
import ./listings { Details, details_of }
import ./market { ShownCampaign }
import ./offer { Flags, Offer, OfferKey, Phase, note_on, phase_of }
import ./outlook { Outlook }
import ./state { State }

// An offer, and the prices that it's measured against. The page sends this back with a decision,
// which is refused if any of it has changed since.
pub data Proposal {
  item_id: Int,
  number: Int,
  terms: Terms,
  phase: Phase,
  regular: Int,
  lowest_before: Rupiah,
}

pub fn Proposal.key(self) -> OfferKey { (@item_id, @number) }

// Until the offer opens, `sale` and `findings` are a forecast. `outgrown_badge` and
// `missed_discount` are those of its Flags.
pub data ShownOffer {
  proposal: Proposal,
  listing: Listing,
  sale: Sale,
  findings: List<Finding>,
  outgrown_badge: Int?,
  campaign: ShownCampaign?,
  missed_discount: Int?,
  note: Text,
  actions: List<Action>,
}

fn ShownOffer.flags(self) -> Flags {
  Flags { badge: @sale.badge(), outgrown_badge: @outgrown_badge, missed_discount: @missed_discount }
}

// `details` and `history` are the item's, and the history is continued up to this offer.
pub data OfferPage { offer: ShownOffer, details: Details, history: List<Entry>, as_of: Moment }

// A seller gets their own offers, and a manager all that have been submitted.
export query list(user: User, db: State, now: Now) -> List<ShownOffer> {
  by_item = access.offers_on_each(db, user, access.overseen_item_ids(db, user))
  all_shown(db.catalog, access.standing(db, user), by_item, now)
}

export query on_item(user: User, db: State, now: Now, item_id: Int) -> List<ShownOffer> {
  each_shown(db.catalog, access.standing(db, user), access.offers_on(db, user, item_id), now)
}

export query one(user: User, db: State, now: Now, item_id: Int, number: Int) -> OfferPage {
  key = (item_id, number)
  offer = access.offer(db, user, key)
  outlook = outlook_of(db.catalog, item_id, access.offers_on(db, user, item_id), now)
  OfferPage {
    offer: shown(db.catalog, access.standing(db, user), outlook, key, offer, now),
    details: details_of(db.catalog.item(item_id)),
    history: history_to_chart(outlook.basis, offer),
    as_of: market.as_of(db.catalog, item_id, now),
  }
}

// These are given only the Catalog and the offers that the user may see, so no other offer can
// affect a screen.
fn all_shown(
  catalog: Catalog,
  who: Standing,
  by_item: [ItemOffers],
  now: Moment,
) -> List<ShownOffer> {
  by_item.flat_map(visible => each_shown(catalog, who, visible, now))
}

fn each_shown(
  catalog: Catalog,
  who: Standing,
  visible: ItemOffers,
  now: Moment,
) -> List<ShownOffer> {
  ((item_id, _), _) = visible.first() else return []
  outlook = outlook_of(catalog, item_id, visible, now)
  visible.map(((key, offer)) => shown(catalog, who, outlook, key, offer, now))
}

fn shown(
  catalog: Catalog,
  who: Standing,
  outlook: Outlook,
  key: OfferKey,
  offer: Offer,
  now: Moment,
) -> ShownOffer {
  claim if succeeds
      and phase_of(catalog, key, offer, now) is :waiting | :scheduled
      and result.missed_discount is none {
    meets_least_discount(catalog, offer, result.proposal)
  }

  (item_id, number) = key
  (sale, regular) = match offer.status {
    :opened(opened) => (opened, outlook.regular_at_opening(opened))
    else => (outlook.expected_sale(offer.terms), outlook.basis.regular())
  }

  situation = Situation(who, catalog, key, offer, now)
  flags = offer.flags(catalog, situation.phase, sale)
  ShownOffer {
    proposal: Proposal {
      item_id,
      number,
      terms: offer.terms,
      phase: situation.phase,
      regular,
      lowest_before: sale.lowest_before,
    },
    listing: Listing(catalog, item_id, catalog.item(item_id), now),
    sale,
    findings: outlook.findings_on(sale),
    outgrown_badge: flags.outgrown_badge,
    campaign: campaign_of(catalog, offer, now),
    missed_discount: flags.missed_discount,
    note: note_on(catalog, key, offer),
    actions: access.allowed_actions(situation, flags),
  }
}

spec fn meets_least_discount(catalog: Catalog, offer: Offer, proposal: Proposal) -> Bool {
  id = offer.campaign_id else return true
  campaign = catalog.campaigns.row(id) else return true
  percent_off(proposal.lowest_before, offer.terms.price) >= campaign.least_discount
}

fn campaign_of(catalog: Catalog, offer: Offer, now: Moment) -> ShownCampaign? {
  ShownCampaign(try offer.campaign_id, try offer.campaign(catalog), now)
}

// The sale that an offer on these terms is expected to become.
pub fn expected_sale(
  catalog: Catalog,
  item_id: Int,
  visible: ItemOffers,
  terms: Terms,
  now: Moment,
) -> Sale {
  outlook_of(catalog, item_id, visible, now).expected_sale(terms)
}

fn outlook_of(catalog: Catalog, item_id: Int, visible: ItemOffers, now: Moment) -> Outlook {
  approved = visible
    .filter(((_, offer)) => offer.status is :approved and not offer.is_called_off(catalog))
    .map(((_, offer)) => offer.terms)
  Outlook(Basis(catalog.history_of(item_id), catalog.item(item_id).details_changed, approved, now))
}

fn history_to_chart(basis: Basis, offer: Offer) -> List<Entry> {
  if offer.status is :opened(_) { basis.history } else { Forecast(basis, offer.terms).entries }
}

pub fn as_it_stands(db: State, user: User, key: OfferKey, offer: Offer, now: Moment) -> ShownOffer {
  outlook = outlook_of(db.catalog, key.0, access.offers_on(db, user, key.0), now)
  shown(db.catalog, access.standing(db, user), outlook, key, offer, now)
}

// Returns the offer that the user is deciding on, if they may, and if it's still as they saw it.
pub fn to_decide(
  db: State,
  user: User,
  seen: Seen<Proposal>,
  action: Action,
  now: Moment,
) -> Offer {
  claim if succeeds {
    access.is_ready_to(action, db, seen.value.key(), result, now)
  }

  claim if succeeds { access.has_right_to(action, db, user, seen.value.key()) }
  claim if succeeds { result.terms == seen.value.terms }
  claim if succeeds and action is :approve { meets_least_discount(db.catalog, result, seen.value) }
  claim if succeeds and action is :submit { not result.is_past_deadline(db.catalog, now) }

  key = seen.value.key()
  offer = access.offer_to(action, db, user, key, now)
  current = as_it_stands(db, user, key, offer, now)
  access.check_flags_allow(action, current.proposal.phase, current.flags())
  seen.check_unchanged(current.proposal)
  offer
}
