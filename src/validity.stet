// What's always true of the saved rows, so that other proofs may rely on it. `State.invariants`
// guards this, and proves that every change and every start keeps it.
import ../share/history { Entry, Sale }
import ./board { Listing }
import ./catalog { Catalog }
import ./offer { Offer, OfferKey, phase_of }
import ./rules/saved_rows { inside, sale_in }
import ./state { State }

pub spec fn is_valid(db: State) -> Bool {
  owners_are_sellers(db) and db.catalog.is_in_order() and sales_agree(db) and entries_fit(db)
}

pub proof fn new_state_is_valid() { claim is_valid(State {}) }

pub spec fn owners_are_sellers(db: State) -> Bool {
  every key: OfferKey {
    if db.offers.row(key) is some(stored) { db.catalog.items.row(key.0)?.seller_id == stored.owner }
  }
}

spec fn sale_of(db: State, key: OfferKey) -> Sale? {
  opaque
  sale_in(db.offers.row(key))
}

// Whether the offer has opened, and hadn't closed by its item's last entry.
spec fn is_current(db: State, key: OfferKey) -> Bool {
  sale = sale_of(db, key) else return false
  last = db.catalog.last_entry(key.0) else return true
  last.at < sale.closes
}

// An item has at most one such offer, and its sale is the one in that entry.
spec fn sales_agree(db: State) -> Bool {
  opaque
  every key: OfferKey {
    if is_current(db, key) {
      db.catalog.last_entry(key.0)?.sale == sale_of(db, key) and every other: OfferKey {
        if other.0 == key.0 and is_current(db, other) { other == key }
      }
    }
  }
}

// So an offer only reads "Running" while shoppers see its sale, whatever the clock has done.
pub proof fn a_running_offer_is_on_the_board(
  db: State,
  key: OfferKey,
  offer: Offer,
  listing: Listing,
  now: Moment,
) {
  require is_valid(db) and identical(inside(db.offers.row(key)), some(offer))
  require listing.id == key.0 and listing.is_true_to(db.catalog, now)
  claim if phase_of(db.catalog, key, offer, now) is :running {
    listing.sale is some(sale) and offer.status == :opened(sale)
  }
}

// An entry has its campaign's times, and its item was listed thirty days before that opens.
spec fn entries_fit(db: State) -> Bool {
  every key: OfferKey {
    if inside(db.offers.row(key)) is some(offer) { fits_its_campaign(db.catalog, key.0, offer) }
  }
}

pub spec fn fits_its_campaign(catalog: Catalog, item_id: Int, offer: Offer) -> Bool {
  id = offer.campaign_id else return true
  campaign = catalog.campaigns.row(id) else return false
  first = catalog.prices.row((item_id, 0)) else return false
  offer.terms.opens == campaign.opens
    and offer.terms.closes == campaign.closes
    and campaign.opens - first.at >= 30 * 24h
}

// ## Why each kind of change keeps the sales in agreement

pub proof fn untouched_sales_agree(before: State, after: State) {
  spec is_untouched = identical(after.catalog.prices, before.catalog.prices)
    and every key: OfferKey { sale_of(after, key) == sale_of(before, key) }
  claim if sales_agree(before) and is_untouched { sales_agree(after) }
}

pub proof fn repriced_sales_agree(before: State, after: State, item_id: Int, now: Moment) {
  require identical(after.offers, before.offers)
  require after.catalog.adds_entry_to(
    before.catalog,
    item_id,
    now,
    before.catalog.last_entry(item_id)?.sale_at(now),
  )
  claim if sales_agree(before) { sales_agree(after) }
}

pub proof fn opened_sales_agree(before: State, after: State, key: OfferKey, now: Moment) {
  require after.offers.differs_only_at(before.offers, key)
  require after.catalog.adds_entry_to(before.catalog, key.0, now, sale_in(after.offers.row(key)))
  require before.catalog.last_entry(key.0)?.sale_at(now) is none
  claim if sales_agree(before) { sales_agree(after) }
}

pub proof fn ended_sales_agree(before: State, after: State, key: OfferKey, now: Moment) {
  require after.offers.differs_only_at(before.offers, key)
  require after.catalog.adds_entry_to(before.catalog, key.0, now, none)
  require sale_in(before.offers.row(key)) is some(sale) and now < sale.closes
  require sale_in(after.offers.row(key))?.closes == now
  claim if sales_agree(before) {
    before.catalog.last_entry(key.0)?.sale == sale_in(before.offers.row(key))
  }

  claim if sales_agree(before) { sales_agree(after) }

  prove is_current(before, key)
}

// ## Checking the rows that a build starts with

pub fn check_owners(db: State) -> Bool {
  claim result == owners_are_sellers(db)

  db.offers.all()
    .to_list()
    .all(((key, stored)) => db.catalog.items.get(key.0)?.seller_id == stored.owner)
}

pub fn check_order(catalog: Catalog) -> Bool {
  claim result == catalog.is_in_order()

  for (key, entry) in catalog.prices.all().to_list() {
    if not catalog.items.has(key.0) { return false }
    if not (0 <= key.1 < catalog.prices.count_under(key.0)) { return false }
    if key.1 == 0 { continue }
    previous = catalog.prices.get((key.0, key.1 - 1)) else return false
    if previous.at > entry.at { return false }
  }

  true
}

pub fn check_sales(db: State) -> Bool {
  claim if result { sales_agree(db) }

  var current = Map<Int, Int>()  // each item's current offer
  keys = db.offers.all().keys()
  for done, key in keys {
    invariant every i in 0..done {
      if is_current(db, keys[i]) {
        current.get(keys[i].0) == keys[i].1
          and db.catalog.last_entry(keys[i].0)?.sale == sale_of(db, keys[i])
      }
    }

    sale = sale_in(db.offers.get(key)) else continue
    last =
      db.catalog.prices.get((key.0, db.catalog.prices.count_under(key.0) - 1)) else return false
    if sale.closes <= last.at { continue }
    if last.sale != sale or current.has(key.0) { return false }
    current[key.0] = key.1
  }

  true
}

pub fn check_entries(db: State) -> Bool {
  claim if result { entries_fit(db) }

  db.offers.all().keys().all(key => {
    offer = inside(db.offers.get(key)) else return true
    id = offer.campaign_id else return true
    campaign = db.catalog.campaigns.get(id) else return false
    first = db.catalog.prices.get((key.0, 0)) else return false
    offer.terms == campaign.terms_at(offer.terms.price) and not campaign.has_as_new(first.at)
  })
}
