// What's always true of the saved rows, so that other proofs may rely on it. `State.invariants`
// guards this, and proves that every change and every start keeps it.
import ./offer { OfferKey }
import ./state { State }

pub spec fn is_valid(db: State) -> Bool { owners_are_sellers(db) }

pub proof fn new_state_is_valid() { claim is_valid(State {}) }

spec fn owners_are_sellers(db: State) -> Bool {
  every key: OfferKey {
    if db.offers.row(key) is some(stored) { db.catalog.items.row(key.0)?.seller_id == stored.owner }
  }
}
