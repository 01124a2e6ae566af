// The tests behind the longer rules in `State.rules`. Each is about one row that has changed, and
// `before` is the State as it was before that change.
import server/private_rows { Private }
import server/saved_state { Tx }
import ../share/campaign { Campaign }
import ../share/forecast { Terms }
import ../share/history { Entry, Sale, sale_for }
import ./catalog { Catalog, Item }
import ./offer { Offer, OfferKey, Offers, Status, most_waiting }
import ./roles { Role }
import ./state { State }

fn is_seller_of(item_id: Int, db: State, tx: Tx) -> Bool {
  db.catalog.items.get(item_id)?.seller_id == tx.user_id
}

fn is_manager(before: State, tx: Tx) -> Bool {
  tx.role >= Role.manager.rank() and not before.catalog.shops.has(tx.user_id)
}

// Only the rules and the invariants may call this, by the claim in main.stet.
pub fn inside(row: Private<Offer>?) -> Offer? {
  stored = try row
  try stored.read(private_rows.read_as(stored.owner))
}

// The offer's own copy of its sale, if it has opened.
pub fn sale_in(row: Private<Offer>?) -> Sale? {
  if inside(row)?.status is some(:opened(sale)) { sale } else { none }
}

fn previous_entry(before: State, key: (Int, Int)) -> Entry? {
  if key.1 > 0 { before.catalog.prices.get((key.0, key.1 - 1)) } else { none }
}

pub fn comes_last(before: State, tx: Tx, key: (Int, Int)) -> Bool {
  key.1 == before.catalog.prices.count_under(key.0)
    and (previous_entry(before, key)?.at else tx.now) <= tx.now
}

pub fn is_same_item(old_item: Item?, new_item: Item?) -> Bool {
  was = old_item else return true
  item = new_item else return false
  was.retired is none and item.name == was.name and item.seller_id == was.seller_id
}

// All that a manager can do to an item is retire it.
pub fn is_sellers_item(before: State, tx: Tx, old_item: Item?, new_item: Item?) -> Bool {
  if new_item?.seller_id == tx.user_id { return true }
  is_manager(before, tx) and old_item is some(was) and new_item == Item { ..was, retired: tx.now }
}

// A change is dated now, unless the one before has a later date. Nothing else moves that date.
pub fn dates_changed_details(tx: Tx, old_item: Item?, new_item: Item?) -> Bool {
  item = new_item else return true
  was = old_item else return item.details_changed is none
  is_same = item.kind == was.kind and item.description == was.description
  keeps_date = is_same or (was.details_changed is some(last) and last > tx.now)
  if keeps_date {
    item.details_changed == was.details_changed
  } else {
    item.details_changed == tx.now
  }
}

pub fn keeps_offered_goods(
  before: State,
  tx: Tx,
  item_id: Int,
  old_item: Item?,
  new_item: Item?,
) -> Bool {
  was = old_item else return true
  item = new_item else return true
  (item.kind == was.kind and item.description == was.description)
    or not has_offer_under_way(before.catalog, before.offers, item_id, tx.now)
}

fn has_offer_under_way(catalog: Catalog, offers: Offers, item_id: Int, now: Moment) -> Bool {
  claim if result {
    any key: OfferKey {
      key.0 == item_id and is_under_way(catalog, item_id, offers.row(key), now)
    }
  }

  offers.all()
    .under(item_id)
    .keys()
    .any(key => is_under_way(catalog, item_id, offers.get(key), now))
}

fn is_under_way(catalog: Catalog, item_id: Int, row: Private<Offer>?, now: Moment) -> Bool {
  offer = inside(row) else return false
  match offer.status {
    :submitted => now < offer.terms.closes and not is_called_off(catalog, offer)
    :approved => not is_called_off(catalog, offer)
    :opened(sale) => catalog.present(item_id, now) < sale.closes
    else => false
  }
}

// Opening or ending an offer adds an entry too, which repeats the regular price.
pub fn is_sellers_price(
  before: State,
  after: State,
  tx: Tx,
  key: (Int, Int),
  entry: Entry?,
) -> Bool {
  is_seller_of(key.0, after, tx) or entry?.regular == previous_entry(before, key)?.regular
}

// An undo puts back the price from before the latest change, unless that was an undo too.
pub fn is_fair_undo(before: State, tx: Tx, item_id: Int, entry: Entry?) -> Bool {
  if entry?.is_undo != true { return true }
  if not is_seller_of(item_id, before, tx) { return false }
  key = (item_id, before.catalog.place_of_latest_change(item_id))
  change = before.catalog.prices.get(key) else return false
  not change.is_undo
    and tx.now - change.at < 10m
    and entry?.regular == previous_entry(before, key)?.regular
}

pub fn has_sellers_terms(tx: Tx, old_row: Private<Offer>?, new_row: Private<Offer>?) -> Bool {
  new_row?.owner == tx.user_id or inside(new_row)?.terms == inside(old_row)?.terms
}

pub fn is_fairly_approved(
  before: State,
  tx: Tx,
  old_row: Private<Offer>?,
  new_row: Private<Offer>?,
) -> Bool {
  offer = inside(new_row) else return true
  if offer.status is not :approved { return true }
  was = inside(old_row) else return false
  is_manager(before, tx)
    and was.status is :submitted | :approved
    and was.terms == offer.terms
    and offer.approved_badge is not none
}

pub fn keeps_to_approved_badge(old_row: Private<Offer>?, new_row: Private<Offer>?) -> Bool {
  if sale_in(old_row) is not none { return true }
  sale = sale_in(new_row) else return true
  approved_badge = inside(old_row)?.approved_badge else return true
  sale.badge() <= approved_badge
}

pub fn is_moved_by_right(
  before: State,
  tx: Tx,
  old_row: Private<Offer>?,
  new_row: Private<Offer>?,
) -> Bool {
  offer = inside(new_row) else return true
  is_seller = new_row?.owner == tx.user_id
  was_approved = inside(old_row)?.status is some(:approved)
  match offer.status {
    :draft | :canceled => is_seller
    :approved | :sent_back(_) => is_manager(before, tx)

    // An approved offer opens, lapses or goes back for review by itself, and other rules say when.
    :submitted => was_approved or is_seller
    :opened(_) | :lapsed(_) => was_approved or is_seller or is_manager(before, tx)
  }
}

table may_become(was: Status, next: Status) -> Bool {
  :opened(_)              | :opened(_)                             => true
  :opened(_) or :canceled | _                                      => false
  _                       | :draft or :canceled                    => true
  :draft or :sent_back(_) | :submitted                             => true
  :submitted or :approved | :approved or :sent_back(_)             => true
  :approved               | :opened(_) or :lapsed(_) or :submitted => true
  _                       | _                                      => false
}

pub fn moves_in_order(old_row: Private<Offer>?, new_row: Private<Offer>?) -> Bool {
  offer = inside(new_row) else return true
  is_new_entry = offer.status is :submitted and offer.campaign_id is not none
  was = inside(old_row) else return offer.status is :draft or is_new_entry
  may_become(was.status, offer.status) and (offer.terms == was.terms or offer.status is :draft)
}

// An offer that goes back for review by itself isn't a submission, so it may pass the limit.
pub fn is_submission(old_row: Private<Offer>?, new_row: Private<Offer>?) -> Bool {
  inside(new_row)?.status == :submitted and inside(old_row)?.status != :approved
}

pub fn fits_on_the_desk(after: State, tx: Tx) -> Bool {
  var waiting = 0
  for item_id in after.catalog.items.all_with_key(it => it.seller, tx.user_id).keys() {
    if after.catalog.is_retired(item_id) { continue }
    for stored in after.offers.all().under(item_id).values() {
      if inside(stored) is some(offer)
          and offer.status is :submitted
          and tx.now < offer.terms.closes
          and not is_called_off(after.catalog, offer) {
        waiting += 1
      }
    }
  }

  waiting <= most_waiting
}

// The running sale that this entry cuts short.
fn ended_sale(before: State, tx: Tx, key: (Int, Int), entry: Entry?) -> Sale? {
  sale = try previous_entry(before, key)?.sale_at(tx.now)
  if entry?.sale == sale { none } else { sale }
}

pub fn is_ended_by_right(
  before: State,
  after: State,
  tx: Tx,
  key: (Int, Int),
  entry: Entry?,
) -> Bool {
  ended_sale(before, tx, key, entry) is none
    or is_seller_of(key.0, after, tx)
    or is_manager(before, tx)
}

// The sale that this entry begins, and doesn't just carry on from the entry before.
fn new_sale(before: State, key: (Int, Int), entry: Entry?) -> Sale? {
  sale = try entry?.sale
  if previous_entry(before, key)?.sale == sale { none } else { sale }
}

pub fn opens_as_approved(before: State, tx: Tx, key: (Int, Int), entry: Entry?) -> Bool {
  sale = new_sale(before, key, entry) else return true
  has_approval_for(before.offers, key.0, sale, tx.now)
}

fn has_approval_for(offers: Offers, item_id: Int, sale: Sale, now: Moment) -> Bool {
  claim every key: OfferKey {
    if key.0 == item_id and is_approval_for(offers.row(key), sale, now) { result }
  }

  offers.all().under(item_id).keys().any(key => is_approval_for(offers.get(key), sale, now))
}

fn is_approval_for(row: Private<Offer>?, sale: Sale, now: Moment) -> Bool {
  inside(row) is some(offer)
    and offer.status is :approved
    and offer.terms.price == sale.price
    and offer.terms.closes == sale.closes
    and offer.campaign_id == sale.campaign_id
    and offer.terms.opens <= now
}

pub fn opens_alone(before: State, tx: Tx, key: (Int, Int), entry: Entry?) -> Bool {
  new_sale(before, key, entry) is none or previous_entry(before, key)?.sale_at(tx.now) is none
}

pub fn is_measured_truly(before: State, tx: Tx, key: (Int, Int), entry: Entry?) -> Bool {
  sale = new_sale(before, key, entry) else return true
  sale == sale_for(
    before.catalog.history_of(key.0),
    sale.price,
    tx.now,
    sale.closes,
    campaign_id: sale.campaign_id,
    details_changed: sale.details_changed,
  )
}

pub fn tells_of_changed_details(before: State, key: (Int, Int), entry: Entry?) -> Bool {
  sale = new_sale(before, key, entry) else return true
  sale.details_changed == before.catalog.items.get(key.0)?.details_changed
}

// An entry that only repeated the last would tell everyone that something hidden had happened.
pub fn is_news(before: State, tx: Tx, key: (Int, Int), entry: Entry?) -> Bool {
  entry?.regular != previous_entry(before, key)?.regular
    or new_sale(before, key, entry) is not none
    or ended_sale(before, tx, key, entry) is not none
}

pub inline fn is_same_catalog(before: Catalog, after: Catalog) -> Bool {
  // A new table won't compile until it's listed here.
  Catalog { shops, items, prices, campaigns } = after
  shops.all_changes(before.shops, (_, _, _) => false)
    and items.all_changes(before.items, (_, _, _) => false)
    and prices.all_changes(before.prices, (_, _, _) => false)
    and campaigns.all_changes(before.campaigns, (_, _, _) => false)
}

// ## An opened offer's sale, which is kept both in the offer and in the history

// When a sale begins or is cut short in the history, the same happens in one of the item's offers.
// That uses up its approval, so it can't open again.
pub fn is_kept_in_an_offer(
  before: State,
  after: State,
  tx: Tx,
  key: (Int, Int),
  entry: Entry?,
) -> Bool {
  (begun, ended) = (new_sale(before, key, entry), ended_sale(before, tx, key, entry))
  if begun is none and ended is none { return true }

  kept = if ended is some(sale) { some(Sale { ..sale, closes: tx.now }) } else { begun }
  any_sale_became(before.offers, after.offers, key.0, ended, kept)
}

fn any_sale_became(before: Offers, after: Offers, item_id: Int, was: Sale?, kept: Sale?) -> Bool {
  claim every key: OfferKey {
    if key.0 == item_id
        and before.row(key) is not none
        and sale_in(before.row(key)) == was
        and sale_in(after.row(key)) == kept {
      result
    }
  }

  before.all().under(item_id).keys().any(key => {
    sale_in(before.get(key)) == was and sale_in(after.get(key)) == kept
  })
}

// An offer's sale can only begin, on its own terms, or be cut short. Either adds to the history.
pub fn is_kept_in_the_history(
  before: State,
  after: State,
  tx: Tx,
  item_id: Int,
  old_row: Private<Offer>?,
  new_row: Private<Offer>?,
) -> Bool {
  sale = sale_in(new_row) else return true
  was = inside(old_row) else return false
  entry_key = (item_id, before.catalog.prices.count_under(item_id))
  entry = after.catalog.prices.get(entry_key) else return false
  if was.status is :opened(running) {
    return ended_sale(before, tx, entry_key, entry) == running
      and sale == Sale { ..running, closes: tx.now }
  }

  new_sale(before, entry_key, entry) == sale
    and (sale.price, sale.closes) == (was.terms.price, was.terms.closes)
    and sale.campaign_id == was.campaign_id
    and was.terms.opens <= tx.now
}

// Once it's due, an approved offer only lapses if it can't open, and only goes back for review if
// it would open with a larger badge. An entry can't open under its campaign's least discount,
// or once that's been called off.
pub fn opens_if_it_can(
  before: State,
  tx: Tx,
  item_id: Int,
  old_row: Private<Offer>?,
  new_row: Private<Offer>?,
) -> Bool {
  Offer { terms, status, approved_badge: _, campaign_id } = inside(new_row) else return true
  is_returned = status is :submitted and inside(old_row)?.status is some(:approved)
  is_settled = status is :opened(_) | :lapsed(_) and sale_in(old_row) is none
  if not (is_returned or is_settled) { return true }

  if is_returned {
    approved_badge = inside(old_row)?.approved_badge else return false
    sale = sale_for(before.catalog.history_of(item_id), terms.price, tx.now, terms.closes)
    if sale.badge() <= approved_badge { return false }
  }

  latest =
    previous_entry(before, (item_id, before.catalog.prices.count_under(item_id))) else return false
  can_open = tx.now < terms.closes
    and terms.price < latest.regular
    and latest.sale_at(tx.now) is none
    and before.catalog.items.get(item_id)?.retired is none
    and campaign_lets_open(before, tx, item_id, terms, campaign_id)
  terms.opens <= tx.now and (status is not :lapsed(_)) == can_open
}

// ## Campaigns

fn is_called_off(catalog: Catalog, offer: Offer) -> Bool {
  offer.campaign_id is some(id) and catalog.campaigns.get(id)?.is_called_off == true
}

pub fn is_set_up_or_called_off(
  before: State,
  tx: Tx,
  old_campaign: Campaign?,
  new_campaign: Campaign?,
) -> Bool {
  campaign = new_campaign else return false
  if not is_manager(before, tx) { return false }
  if old_campaign is some(was) {
    return tx.now < was.opens and campaign == Campaign { ..was, is_called_off: true }
  }

  tx.now < campaign.deadline <= campaign.opens < campaign.closes
    and campaign.closes - campaign.opens <= 30 * 24h
}

// An offer never joins or leaves a campaign, and an entry has its campaign's times.
pub fn keeps_to_its_campaign(
  before: State,
  old_row: Private<Offer>?,
  new_row: Private<Offer>?,
) -> Bool {
  offer = inside(new_row) else return true
  if inside(old_row) is some(was) {
    if was.campaign_id != offer.campaign_id { return false }
    if was.terms == offer.terms { return true }
  }

  id = offer.campaign_id else return true
  before.catalog.campaigns.get(id) is some(campaign)
    and offer.terms.opens == campaign.opens
    and offer.terms.closes == campaign.closes
}

pub fn meets_the_deadline(
  before: State,
  tx: Tx,
  old_row: Private<Offer>?,
  new_row: Private<Offer>?,
) -> Bool {
  offer = inside(new_row) else return true
  id = offer.campaign_id else return true
  campaign = before.catalog.campaigns.get(id) else return true
  tx.now < campaign.deadline or not (offer.status is :draft or is_submission(old_row, new_row))
}

pub fn is_approved_at_its_discount(before: State, new_row: Private<Offer>?) -> Bool {
  offer = inside(new_row) else return true
  id = offer.campaign_id else return true
  campaign = before.catalog.campaigns.get(id) else return true
  offer.status is not :approved or (offer.approved_badge else 0) >= campaign.least_discount
}

fn campaign_lets_open(
  before: State,
  tx: Tx,
  item_id: Int,
  terms: Terms,
  campaign_id: Int?,
) -> Bool {
  id = campaign_id else return true
  campaign = before.catalog.campaigns.get(id) else return true
  sale = sale_for(before.catalog.history_of(item_id), terms.price, tx.now, terms.closes)
  sale.badge() >= campaign.least_discount and not campaign.is_called_off
}

// What a shopper may take for granted of a sale that has a campaign's name.
pub fn is_worthy_of_its_campaign(before: State, key: (Int, Int), entry: Entry?) -> Bool {
  sale = new_sale(before, key, entry) else return true
  id = sale.campaign_id else return true
  campaign = before.catalog.campaigns.get(id) else return false
  first = before.catalog.prices.get((key.0, 0)) else return false
  sale.badge() >= campaign.least_discount
    and sale.opened - first.at >= 30 * 24h
    and campaign.opens <= sale.opened
    and sale.closes <= campaign.closes
    and not campaign.is_called_off
}
