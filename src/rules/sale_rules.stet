// The rules on opening an offer and ending it, and on the sale that it becomes.
import server/private_rows { Private }
import server/saved_state { Tx }
import ../../share/forecast { Terms }
import ../../share/history { Entry, Sale, sale_for }
import ../offer { Offer, OfferKey, Offers }
import ../state { State }
import ../validity { is_valid }
import ./saved_rows {
  ended_sale, inside, is_manager, is_seller_of, new_sale, previous_entry, sale_in,
}

// ## The sale that an offer opens with

pub fn check_new_sales(before: State, after: State, edit tx: Tx) {
  prices = after.catalog.prices
  offers = after.offers

  as_approved = prices.all_changes(before.catalog.prices, (key, _, entry) => {
    opens_as_approved(before, tx, key, entry)
  })

  kept_as_approved = tx.keeps_rule("an offer opens as approved, and never early", as_approved)
  proved require kept_as_approved

  no_larger_badge = offers.all_changes(before.offers, (_, old_row, new_row) => {
    keeps_to_approved_badge(old_row, new_row)
  })

  kept_no_larger_badge =
    tx.keeps_rule("no offer opens with a larger badge than was approved", no_larger_badge)
  proved require kept_no_larger_badge

  one_at_a_time = prices.all_changes(before.catalog.prices, (key, _, entry) => {
    opens_alone(before, tx, key, entry)
  })

  kept_one_at_a_time = tx.keeps_rule("an item has one offer running at a time", one_at_a_time)
  proved require kept_one_at_a_time

  true_badges = prices.all_changes(before.catalog.prices, (key, _, entry) => {
    is_measured_truly(before, tx, key, entry)
  })

  kept_true_badges = tx.keeps_rule("a badge starts from the thirty days' lowest price", true_badges)
  proved require kept_true_badges

  date_of_details = prices.all_changes(before.catalog.prices, (key, _, entry) => {
    has_date_of_details(before, key, entry)
  })

  kept_date_of_details =
    tx.keeps_rule("a sale says when its item's details last changed", date_of_details)
  proved require kept_date_of_details

  campaigns_promise = prices.all_changes(before.catalog.prices, (key, _, entry) => {
    keeps_its_campaigns_promise(before, key, entry)
  })

  tx.guard_rule(
    "a campaign's sale has its discount and times, and is no new listing's",
    campaigns_promise,
  )
  if not tx.skips_proof {
    proved require if is_valid(before) { campaigns_promise }
  }
}

fn opens_as_approved(before: State, tx: Tx, key: (Int, Int), entry: Entry?) -> Bool {
  sale = new_sale(before, key, entry) else return true
  has_approval_for(before.offers, key.0, sale, tx.now)
}

fn has_approval_for(offers: Offers, item_id: Int, sale: Sale, now: Moment) -> Bool {
  claim every key: OfferKey {
    if key.0 == item_id and is_approval_for(offers.row(key), sale, now) { result }
  }

  offers.all().under(item_id).keys().any(key => is_approval_for(offers.get(key), sale, now))
}

fn is_approval_for(row: Private<Offer>?, sale: Sale, now: Moment) -> Bool {
  inside(row) is some(offer)
    and offer.status is :approved
    and offer.terms.price == sale.price
    and offer.terms.closes == sale.closes
    and offer.campaign_id == sale.campaign_id
    and offer.terms.opens <= now
}

fn keeps_to_approved_badge(old_row: Private<Offer>?, new_row: Private<Offer>?) -> Bool {
  if sale_in(old_row) is not none { return true }
  sale = sale_in(new_row) else return true
  approved_badge = inside(old_row)?.approved_badge else return true
  sale.badge() <= approved_badge
}

fn opens_alone(before: State, tx: Tx, key: (Int, Int), entry: Entry?) -> Bool {
  new_sale(before, key, entry) is none or previous_entry(before, key)?.sale_at(tx.now) is none
}

fn is_measured_truly(before: State, tx: Tx, key: (Int, Int), entry: Entry?) -> Bool {
  sale = new_sale(before, key, entry) else return true
  sale == sale_for(
    before.catalog.history_of(key.0),
    sale.price,
    tx.now,
    sale.closes,
    campaign_id: sale.campaign_id,
    details_changed: sale.details_changed,
  )
}

fn has_date_of_details(before: State, key: (Int, Int), entry: Entry?) -> Bool {
  sale = new_sale(before, key, entry) else return true
  sale.details_changed == before.catalog.items.get(key.0)?.details_changed
}

// What a shopper may take for granted of a sale that has a campaign's name.
fn keeps_its_campaigns_promise(before: State, key: (Int, Int), entry: Entry?) -> Bool {
  sale = new_sale(before, key, entry) else return true
  id = sale.campaign_id else return true
  campaign = before.catalog.campaigns.get(id) else return false
  first = before.catalog.prices.get((key.0, 0)) else return false
  sale.badge() >= campaign.least_discount
    and sale.opened - first.at >= 30 * 24h
    and campaign.opens <= sale.opened
    and sale.closes <= campaign.closes
    and not campaign.is_called_off
}

// ## Beginning or ending a sale, which is kept both in the offer and in the history

pub fn check_both_copies(before: State, after: State, edit tx: Tx) {
  prices = after.catalog.prices
  offers = after.offers

  ended_by_right = prices.all_changes(before.catalog.prices, (key, _, entry) => {
    is_ended_by_right(before, after, tx, key, entry)
  })

  tx.guard_rule("only its seller or a manager ends a sale", ended_by_right)
  if not tx.skips_proof {
    proved require if is_valid(before) { ended_by_right }
  }

  in_the_offer = prices.all_changes(before.catalog.prices, (key, _, entry) => {
    is_kept_in_an_offer(before, after, tx, key, entry)
  })

  tx.guard_rule("a sale begins and ends in its offer too", in_the_offer)
  if not tx.skips_proof {
    proved require if is_valid(before) { in_the_offer }
  }

  in_the_history = offers.all_changes(before.offers, (key, old_row, new_row) => {
    is_kept_in_the_history(before, after, tx, key.0, old_row, new_row)
  })

  tx.guard_rule("an offer's sale is the one in the history", in_the_history)
  if not tx.skips_proof {
    proved require if is_valid(before) { in_the_history }
  }
}

fn is_ended_by_right(before: State, after: State, tx: Tx, key: (Int, Int), entry: Entry?) -> Bool {
  ended_sale(before, tx, key, entry) is none
    or is_seller_of(key.0, after, tx)
    or is_manager(before, tx)
}

// When a sale begins or is cut short in the history, the same happens in one of the item's offers.
// That uses up its approval, so it can't open again.
fn is_kept_in_an_offer(
  before: State,
  after: State,
  tx: Tx,
  key: (Int, Int),
  entry: Entry?,
) -> Bool {
  (begun, ended) = (new_sale(before, key, entry), ended_sale(before, tx, key, entry))
  if begun is none and ended is none { return true }

  kept = if ended is some(sale) { some(Sale { ..sale, closes: tx.now }) } else { begun }
  any_sale_became(before.offers, after.offers, key.0, ended, kept)
}

fn any_sale_became(before: Offers, after: Offers, item_id: Int, was: Sale?, kept: Sale?) -> Bool {
  claim every key: OfferKey {
    if key.0 == item_id
        and before.row(key) is not none
        and sale_in(before.row(key)) == was
        and sale_in(after.row(key)) == kept {
      result
    }
  }

  before.all().under(item_id).keys().any(key => {
    sale_in(before.get(key)) == was and sale_in(after.get(key)) == kept
  })
}

// An offer's sale can only begin, on its own terms, or be cut short. Either adds to the history.
fn is_kept_in_the_history(
  before: State,
  after: State,
  tx: Tx,
  item_id: Int,
  old_row: Private<Offer>?,
  new_row: Private<Offer>?,
) -> Bool {
  sale = sale_in(new_row) else return true
  was = inside(old_row) else return false
  entry_key = (item_id, before.catalog.prices.count_under(item_id))
  entry = after.catalog.prices.get(entry_key) else return false
  if was.status is :opened(running) {
    return ended_sale(before, tx, entry_key, entry) == running
      and sale == Sale { ..running, closes: tx.now }
  }

  new_sale(before, entry_key, entry) == sale
    and (sale.price, sale.closes) == (was.terms.price, was.terms.closes)
    and sale.campaign_id == was.campaign_id
    and was.terms.opens <= tx.now
}

// ## An approved offer that comes due

pub fn check_due_offers(before: State, after: State, edit tx: Tx) {
  opens_when_due = after.offers.all_changes(before.offers, (key, old_row, new_row) => {
    opens_if_it_can(before, tx, key.0, old_row, new_row)
  })

  kept_opens_when_due =
    tx.keeps_rule("a due offer opens unless it can't, or its badge has grown", opens_when_due)
  proved require kept_opens_when_due
}

// Once it's due, an approved offer only lapses if it can't open, and only goes back for review if
// it would open with a larger badge. An entry can't open under its campaign's least discount,
// or once that's been called off.
fn opens_if_it_can(
  before: State,
  tx: Tx,
  item_id: Int,
  old_row: Private<Offer>?,
  new_row: Private<Offer>?,
) -> Bool {
  Offer { terms, status, approved_badge: _, campaign_id } = inside(new_row) else return true
  is_returned = status is :submitted and inside(old_row)?.status is some(:approved)
  is_settled = status is :opened(_) | :lapsed(_) and sale_in(old_row) is none
  if not (is_returned or is_settled) { return true }

  if is_returned {
    approved_badge = inside(old_row)?.approved_badge else return false
    sale = sale_for(before.catalog.history_of(item_id), terms.price, tx.now, terms.closes)
    if sale.badge() <= approved_badge { return false }
  }

  latest =
    previous_entry(before, (item_id, before.catalog.prices.count_under(item_id))) else return false
  can_open = tx.now < terms.closes
    and terms.price < latest.regular
    and latest.sale_at(tx.now) is none
    and before.catalog.items.get(item_id)?.retired is none
    and campaign_lets_open(before, tx, item_id, terms, campaign_id)
  terms.opens <= tx.now and (status is not :lapsed(_)) == can_open
}

fn campaign_lets_open(
  before: State,
  tx: Tx,
  item_id: Int,
  terms: Terms,
  campaign_id: Int?,
) -> Bool {
  id = campaign_id else return true
  campaign = before.catalog.campaigns.get(id) else return true
  sale = sale_for(before.catalog.history_of(item_id), terms.price, tx.now, terms.closes)
  sale.badge() >= campaign.least_discount and not campaign.is_called_off
}
