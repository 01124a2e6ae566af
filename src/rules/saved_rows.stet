// What the rules on several subjects read from the saved rows. `before` is the State as it was
// before the change that's being checked.
import server/private_rows { Private }
import server/saved_state { Tx }
import ../../share/history { Entry, Sale }
import ../catalog { Catalog }
import ../offer { Offer }
import ../roles { Role }
import ../state { State }

pub fn is_seller_of(item_id: Int, db: State, tx: Tx) -> Bool {
  db.catalog.items.get(item_id)?.seller_id == tx.user_id
}

pub fn is_manager(before: State, tx: Tx) -> Bool {
  tx.role >= Role.manager.rank() and not before.catalog.shops.has(tx.user_id)
}

// ## Offers

// Only the rules and the invariants may call this, by the claim in main.stet.
pub fn inside(row: Private<Offer>?) -> Offer? {
  stored = try row
  try stored.read(private_rows.read_as(stored.owner))
}

// The offer's own copy of its sale, if it has opened.
pub fn sale_in(row: Private<Offer>?) -> Sale? {
  if inside(row)?.status is some(:opened(sale)) { sale } else { none }
}

pub fn is_called_off(catalog: Catalog, offer: Offer) -> Bool {
  offer.campaign_id is some(id) and catalog.campaigns.get(id)?.is_called_off == true
}

// An offer that goes back for review by itself isn't a submission, so it may pass the limit.
pub fn is_submission(old_row: Private<Offer>?, new_row: Private<Offer>?) -> Bool {
  inside(new_row)?.status == :submitted and inside(old_row)?.status != :approved
}

// ## Histories

pub fn previous_entry(before: State, key: (Int, Int)) -> Entry? {
  if key.1 > 0 { before.catalog.prices.get((key.0, key.1 - 1)) } else { none }
}

// The sale that this entry begins, and doesn't just carry on from the entry before.
pub fn new_sale(before: State, key: (Int, Int), entry: Entry?) -> Sale? {
  sale = try entry?.sale
  if previous_entry(before, key)?.sale == sale { none } else { sale }
}

// The running sale that this entry cuts short.
pub fn ended_sale(before: State, tx: Tx, key: (Int, Int), entry: Entry?) -> Sale? {
  sale = try previous_entry(before, key)?.sale_at(tx.now)
  if entry?.sale == sale { none } else { sale }
}
