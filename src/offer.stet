// An offer as it's saved. It's private to its seller and the managers, even once it has opened:
// shoppers only ever see the Sale that it then adds to the item's history.
import server/private_rows { Private }
import server/store
import ../share/campaign { Campaign }
import ../share/forecast { Terms }
import ../share/history { Sale }
import ./catalog { Catalog }

pub type Reason = Text
  where not it.is_blank() and it.char_count() <= 400,
    "Tell the seller why, in up to 400 characters."

// An offer has `lapsed` if it was approved, but couldn't open when its time came.
pub type Status =
  | draft
  | submitted
  | sent_back(reason: Reason)
  | approved
  | opened(sale: Sale)
  | lapsed(reason: Text)
  | canceled

// `approved_badge` is the one that was on the manager's screen. An approval from before those were
// saved has none. An offer that has a `campaign_id` is called an entry.
pub data Offer {
  terms: Terms,
  status: Status = :draft,
  approved_badge: Int? = none,
  campaign_id: Int? = none,
}

pub fn Offer.campaign(self, catalog: Catalog) -> Campaign? {
  catalog.campaigns.get(try @campaign_id)
}

pub fn Offer.is_past_deadline(self, catalog: Catalog, now: Moment) -> Bool {
  @campaign(catalog) is some(entered) and now >= entered.deadline
}

pub fn Offer.is_outgrown_by(self, sale: Sale) -> Bool {
  @approved_badge is some(badge) and sale.badge() > badge
}

// The item's id, and the offer's number among that item's.
pub type OfferKey = (Int, Int)

pub data OfferIndexes { opens: store.Due }

pub OfferIndexes is store.Indexes<OfferKey, Private<Offer>> {
  fn add_keys(edit self, _key: OfferKey, stored: Private<Offer>) {
    offer = stored.read_for_index(@opens)
    if offer.status is :approved { @opens.add(offer.terms.opens) }
  }
}

// Each row's owner is the item's seller.
pub type Offers = store.Table<OfferKey, Private<Offer>, store.InMemory, OfferIndexes>

// A shop can't submit an offer while it has this many awaiting review.
pub const most_waiting = 500

// Where an offer stands, once the time is taken into account.
pub table Phase | label: Str {
  draft         | "Draft"
  waiting       | "Awaiting review"
  sent_back     | "Sent back"
  scheduled     | "Approved"
  running       | "Running"
  ended         | "Ended"
  missed        | "Never opened"
  canceled      | "Canceled"
}

// A sale that the item's history has closed stays closed, even if the clock is set back.
fn Offer.phase(self, catalog: Catalog, item_id: Int, now: Moment) -> Phase {
  match @status {
    :submitted | :approved if now >= @terms.closes => :missed
    :draft => :draft
    :submitted => :waiting
    :sent_back(_) => :sent_back
    :approved => :scheduled
    :opened(sale) => if catalog.present(item_id, now) < sale.closes { :running } else { :ended }
    :lapsed(_) => :missed
    :canceled => :canceled
  }
}

pub fn Offer.is_called_off(self, catalog: Catalog) -> Bool {
  @campaign(catalog)?.is_called_off == true
}

// Taking an item off the board cancels its offers that haven't opened, and calling a campaign off
// cancels its entries.
pub fn is_canceled(catalog: Catalog, key: OfferKey, offer: Offer) -> Bool {
  is_dropped = catalog.is_retired(key.0) or offer.is_called_off(catalog)
  offer.status is :canceled or (is_dropped and offer.status is not :opened(_))
}

pub fn phase_of(catalog: Catalog, key: OfferKey, offer: Offer, now: Moment) -> Phase {
  if is_canceled(catalog, key, offer) { :canceled } else { offer.phase(catalog, key.0, now) }
}

pub const campaign_was_called_off = "Its campaign was called off."
pub const item_was_retired = "The item was taken off the board."

// What its seller is told of why it was sent back or didn't open. It's empty if there's nothing.
pub fn note_on(catalog: Catalog, key: OfferKey, offer: Offer) -> Text {
  // This replaces any earlier reason, since every seller in the campaign has to learn of it.
  if offer.is_called_off(catalog) and offer.status is not :opened(_) {
    return campaign_was_called_off
  }

  // These outlast the item's retirement, since they had already stopped the offer.
  if offer.status is :sent_back(reason) { return reason }
  if offer.status is :lapsed(reason) { return reason }
  if catalog.is_retired(key.0) { item_was_retired } else { "" }
}

// An offer's badge, and what's wrong with it while it's a forecast. `outgrown_badge` is the one
// that was approved, if this is larger. `missed_discount` is the campaign's least, if this is
// under.
pub data Flags { badge: Int, outgrown_badge: Int?, missed_discount: Int? }

pub fn Offer.flags(self, catalog: Catalog, phase: Phase, sale: Sale) -> Flags {
  has_grown = phase is :waiting | :scheduled and @is_outgrown_by(sale)
  least = if phase is :draft | :waiting | :sent_back | :scheduled {
    @campaign(catalog)?.least_discount
  } else {
    none
  }

  Flags {
    badge: sale.badge(),
    outgrown_badge: if has_grown { @approved_badge } else { none },
    missed_discount: if least is some(needed) and sale.badge() < needed { needed } else { none },
  }
}

// Whether its item has to keep its kind and description. An approval holds them until it has
// lapsed, even past its closing time, since it could still open if the clock were set back.
pub fn Offer.holds_the_goods(self, catalog: Catalog, item_id: Int, now: Moment) -> Bool {
  phase = @phase(catalog, item_id, now)
  phase is :running or ((@status is :approved or phase is :waiting) and not @is_called_off(catalog))
}

// Whether this offer holds any of the time that `other` asks for. A draft holds none.
pub fn Offer.is_in_the_way_of(self, catalog: Catalog, other: Terms) -> Bool {
  closes = match @status {
    :submitted | :approved if not @is_called_off(catalog) => @terms.closes
    :opened(sale) => sale.closes
    else => return false
  }

  @terms.opens < other.closes and other.opens < closes
}
