// What's always true of the saved rows, so that other proofs may rely on it. `State.invariants`
// guards this, and proves that every change and every start keeps it.
import ./catalog { Catalog }
import ./offer { OfferKey }
import ./state { State }

pub spec fn is_valid(db: State) -> Bool { owners_are_sellers(db) and db.catalog.is_in_order() }

pub proof fn new_state_is_valid() { claim is_valid(State {}) }

pub spec fn owners_are_sellers(db: State) -> Bool {
  every key: OfferKey {
    if db.offers.row(key) is some(stored) { db.catalog.items.row(key.0)?.seller_id == stored.owner }
  }
}

// ## Checking the rows that a build starts with

pub fn check_owners(db: State) -> Bool {
  claim result == owners_are_sellers(db)

  db.offers.all()
    .to_list()
    .all(((key, stored)) => db.catalog.items.get(key.0)?.seller_id == stored.owner)
}

pub fn check_order(catalog: Catalog) -> Bool {
  claim result == catalog.is_in_order()

  for (key, entry) in catalog.prices.all().to_list() {
    if not (0 <= key.1 < catalog.prices.count_under(key.0)) { return false }
    if key.1 == 0 { continue }
    previous = catalog.prices.get((key.0, key.1 - 1)) else return false
    if previous.at > entry.at { return false }
  }

  true
}
