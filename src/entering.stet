// How a seller enters many items in a campaign at once.
import calls
import server/backend { Now, Tx, User }
import server/private_rows { Private }
import ../share/goods { Kind }
import ../share/rupiah { Rupiah, TypedPrice }
import ../share/wib
import ./access { ItemOffers }
import ./catalog { Catalog }
import ./drafting
import ./offer { Offer, OfferKey, Phase, phase_of }
import ./offer_views
import ./rules/saved_rows
import ./state { State }
import ./validity

// An item as the seller weighs it up for one campaign. `low` is its forecast 30-day low, and
// `highest` the highest price that qualifies, if any does. `entry` is how its entry stands: the
// one that's approved or awaiting review, or else its newest.
pub data Candidate {
  item_id: Int,
  name: Text,
  kind: Kind,
  low: Rupiah,
  is_new_listing: Bool,
  highest: Rupiah?,
  entry: Phase?,
}

export query candidates(user: User, db: State, now: Now, campaign_id: Int) -> List<Candidate> {
  access.check_may_enter(db, user)
  item_ids = access.own_item_ids(db, user)
  all_candidates(db.catalog, campaign_id, item_ids, access.offers_on_each(db, user, item_ids), now)
}

// This is given only the Catalog and the seller's own offers, so no other offer can affect it.
fn all_candidates(
  catalog: Catalog,
  campaign_id: Int,
  item_ids: [Int],
  by_item: [ItemOffers],
  now: Moment,
) -> List<Candidate> {
  campaign = catalog.campaign(campaign_id)
  var found = List<Candidate>()
  for i, item_id in item_ids {
    if catalog.is_retired(item_id) { continue }
    (item, visible) = (catalog.item(item_id), by_item[i])

    // An offer's own price makes no difference to its low.
    terms = campaign.terms_at(catalog.latest(item_id).regular)
    low = offer_views.expected_sale(catalog, item_id, visible, terms, now).lowest_before
    is_new_listing = campaign.has_as_new(catalog.listed_at(item_id))
    entries = visible
      .filter(((_, offer)) => offer.campaign_id == campaign_id)
      .map(((key, offer)) => phase_of(catalog, key, offer, now))
    under_way = entries.last_where(phase => phase is :waiting | :scheduled | :running)
    found.push(Candidate {
      item_id,
      name: item.name,
      kind: item.kind,
      low,
      is_new_listing,
      highest: if is_new_listing { none } else { rupiah.reduced(low, campaign.least_discount) },
      entry: under_way else entries.last(),
    })
  }

  found
}

// The price is as it was typed, so that one that can't be read holds up only its own item.
pub data TickedItem { item_id: Int, price: Text }

pub data RefusedItem { item_id: Int, reason: Text }

// Submits an entry for each item that qualifies, oldest listing first, and returns the others.
export mutation enter(
  user: User,
  edit db: State,
  edit tx: Tx,
  campaign_id: Int,
  ticked: List<TickedItem>,
) -> List<RefusedItem> {
  claim only_adds_entries(old db, db, user, campaign_id)

  access.check_may_enter(db, user)
  campaign = db.catalog.campaign(campaign_id)
  if campaign.is_called_off { fail calls.invalid("This campaign was called off.") }
  if tx.now >= campaign.deadline {
    fail calls.invalid("The deadline for entries was {wib.date_time(campaign.deadline)}.")
  }

  // Counting goes through all of the shop's offers, so it's only done once.
  var waiting = drafting.count_waiting(db, user, tx.now), refused = List<RefusedItem>()
  var judged = Set<Int>()
  for item in ticked.sorted_by(it => it.item_id) {
    invariant only_adds_entries(old db, db, user, campaign_id)

    // Otherwise one call could hold up every other change, by repeating an item with a long
    // history.
    if judged.has(item.item_id) { fail calls.invalid("An item can only be ticked once.") }
    judged.add(item.item_id)
    enter_one(user, edit db, campaign_id, item, waiting, tx.now) catch refusal {
      refused.push(RefusedItem { item_id: item.item_id, reason: refusal.message })
      continue
    }

    waiting += 1
  }

  refused
}

pub fn enter_one(
  user: User,
  edit db: State,
  campaign_id: Int,
  item: TickedItem,
  waiting: Int,
  now: Moment,
) {
  claim if fails { identical(db, old db) } else { only_adds_entries(old db, db, user, campaign_id) }

  _ = access.own_item(db, user, item.item_id)
  price = TypedPrice.read(item.price)
    else fail calls.invalid("Its price must be whole rupiah, such as 150.000.")
  terms = db.catalog.campaign(campaign_id).terms_at(price.amount)
  entry = Offer { terms, status: :submitted, campaign_id }
  drafting.check_submission(db, user, item.item_id, entry, waiting, now)
  db.offers.insert((item.item_id, db.offers.count_under(item.item_id) + 1), Private(user.id, entry))
}

// Whether all that has changed is that the user's items have new entries, awaiting review.
spec fn only_adds_entries(before: State, after: State, user: User, campaign_id: Int) -> Bool {
  identical(after, State { ..before, offers: after.offers }) and every key: OfferKey {
    identical(after.offers.row(key), before.offers.row(key))
      or (before.offers.row(key) is none
        and after.offers.row(key)?.owner == user.id
        and before.catalog.items.row(key.0)?.seller_id == user.id
        and saved_rows.inside(after.offers.row(key)) is some(entry)
        and entry.status is :submitted
        and entry.campaign_id == campaign_id
        and validity.fits_its_campaign(before.catalog, key.0, entry))
  }
}
