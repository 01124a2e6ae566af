// The rules on who takes each step of an offer, and in what order. Those on opening and ending one
// are in sale_rules.stet, and those that are only for entries are in campaign_rules.stet.
import server/private_rows { Private }
import server/saved_state { Tx }
import ../catalog { Catalog }
import ../offer { Offer, Status, most_waiting }
import ../state { State }
import ./saved_rows { inside, is_called_off, is_manager, is_submission, sale_in }

pub fn check(before: State, after: State, edit tx: Tx) {
  offers = after.offers

  own_offers = offers.all_changes(before.offers, (key, old_row, new_row) => {
    row = new_row else return false
    if old_row is some(was) { return row.owner == was.owner }
    row.owner == tx.user_id and after.catalog.items.get(key.0)?.seller_id == tx.user_id
  })

  kept_own_offers = tx.keeps_rule("an offer belongs to its item's seller", own_offers)
  proved require kept_own_offers

  own_terms = offers.all_changes(before.offers, (_, old_row, new_row) => {
    has_sellers_terms(tx, old_row, new_row)
  })

  kept_own_terms = tx.keeps_rule("only its seller sets an offer's terms", own_terms)
  proved require kept_own_terms

  fair_approvals = offers.all_changes(before.offers, (_, old_row, new_row) => {
    is_fairly_approved(before, tx, old_row, new_row)
  })

  kept_fair_approvals = tx.keeps_rule("a manager approves just what was submitted", fair_approvals)
  proved require kept_fair_approvals

  steps_by_right = offers.all_changes(before.offers, (_, old_row, new_row) => {
    is_moved_by_right(before, tx, old_row, new_row)
  })

  kept_steps_by_right =
    tx.keeps_rule("each step of an offer is its seller's or a manager's", steps_by_right)
  proved require kept_steps_by_right

  steps_in_order =
    offers.all_changes(before.offers, (_, old_row, new_row) => moves_in_order(old_row, new_row))

  kept_steps_in_order =
    tx.keeps_rule("an offer takes its steps in order, on the same terms", steps_in_order)
  proved require kept_steps_in_order

  // Only its seller submits an offer, so one count serves however many a change submits.
  room_on_the_desk = offers.all_changes(before.offers, (_, old_row, new_row) => {
    not is_submission(old_row, new_row)
  }) or fits_on_the_desk(after, tx)

  tx.guard_rule("a shop submits no more offers than the desk has room for", room_on_the_desk)

  no_public_trace = offers.all_changes(before.offers, (_, _, row) => sale_in(row) is not none)
    or is_same_catalog(before.catalog, after.catalog)

  kept_no_public_trace =
    tx.keeps_rule("an unopened offer leaves the catalog alone", no_public_trace)
  proved require kept_no_public_trace
}

fn has_sellers_terms(tx: Tx, old_row: Private<Offer>?, new_row: Private<Offer>?) -> Bool {
  new_row?.owner == tx.user_id or inside(new_row)?.terms == inside(old_row)?.terms
}

fn is_fairly_approved(
  before: State,
  tx: Tx,
  old_row: Private<Offer>?,
  new_row: Private<Offer>?,
) -> Bool {
  offer = inside(new_row) else return true
  if offer.status is not :approved { return true }
  was = inside(old_row) else return false
  is_manager(before, tx)
    and was.status is :submitted | :approved
    and was.terms == offer.terms
    and offer.approved_badge is not none
}

fn is_moved_by_right(
  before: State,
  tx: Tx,
  old_row: Private<Offer>?,
  new_row: Private<Offer>?,
) -> Bool {
  offer = inside(new_row) else return true
  is_seller = new_row?.owner == tx.user_id
  was_approved = inside(old_row)?.status is some(:approved)
  match offer.status {
    :draft | :canceled => is_seller
    :approved | :sent_back(_) => is_manager(before, tx)

    // An approved offer opens, lapses or goes back for review by itself, and other rules say when.
    :submitted => was_approved or is_seller
    :opened(_) | :lapsed(_) => was_approved or is_seller or is_manager(before, tx)
  }
}

fn moves_in_order(old_row: Private<Offer>?, new_row: Private<Offer>?) -> Bool {
  offer = inside(new_row) else return true
  is_new_entry = offer.status is :submitted and offer.campaign_id is not none
  was = inside(old_row) else return offer.status is :draft or is_new_entry
  may_become(was.status, offer.status) and (offer.terms == was.terms or offer.status is :draft)
}

table may_become(was: Status, next: Status) -> Bool {
  :opened(_)              | :opened(_)                             => true
  :opened(_) or :canceled | _                                      => false
  _                       | :draft or :canceled                    => true
  :draft or :sent_back(_) | :submitted                             => true
  :submitted or :approved | :approved or :sent_back(_)             => true
  :approved               | :opened(_) or :lapsed(_) or :submitted => true
  _                       | _                                      => false
}

fn fits_on_the_desk(after: State, tx: Tx) -> Bool {
  var waiting = 0
  for item_id in after.catalog.items.all_with_key(it => it.seller, tx.user_id).keys() {
    if after.catalog.is_retired(item_id) { continue }
    for stored in after.offers.all().under(item_id).values() {
      if inside(stored) is some(offer)
          and offer.status is :submitted
          and tx.now < offer.terms.closes
          and not is_called_off(after.catalog, offer) {
        waiting += 1
      }
    }
  }

  waiting <= most_waiting
}

inline fn is_same_catalog(before: Catalog, after: Catalog) -> Bool {
  // A new table won't compile until it's listed here.
  Catalog { shops, items, prices, campaigns } = after
  shops.all_changes(before.shops, (_, _, _) => false)
    and items.all_changes(before.items, (_, _, _) => false)
    and prices.all_changes(before.prices, (_, _, _) => false)
    and campaigns.all_changes(before.campaigns, (_, _, _) => false)
}
