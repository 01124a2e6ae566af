// An item's price history: what shoppers were shown and when, and the badge that follows from it.
// A history is a list of entries, oldest first. Each is in force until the next one begins.
//
// The store's time stands still while the server's clock makes up a small step back. So an entry
// that shares its time with the next may have been on the board for a minute, and it counts too.
import json { Json }
import ./rupiah { Rupiah, percent_off }

pub const thirty_days = 720h

// An offer that has opened. `lowest_before` is the lowest price of the thirty days before it did.
// `details_changed` is its item's as it opened, so no later change or clock can alter its warning.
pub data Sale {
  price: Rupiah,
  lowest_before: Rupiah,
  opened: Moment,
  closes: Moment,
  campaign_id: Int? = none,
  details_changed: Moment? = none,
}

pub Sale is Json

// The percentage on its badge. At 0 there's no badge.
pub fn Sale.badge(self) -> Int { percent_off(@lowest_before, @price) }

// Whether it opened before its item had been listed for thirty days.
pub fn Sale.is_on_new_listing(self, listed: Moment) -> Bool { @opened - listed < thirty_days }

// An item's prices from the time `at`. A sale needs no entry to close it on time. An entry
// that `is_undo` puts back the regular price from before the latest change.
pub data Entry { at: Moment, regular: Rupiah, sale: Sale? = none, is_undo: Bool = false }
  where (sale?.price else 0) < regular

pub Entry is Json

pub fn Entry.sale_at(self, moment: Moment) -> Sale? {
  if @sale is some(sale) and moment < sale.closes { sale } else { none }
}

pub fn Entry.price_at(self, moment: Moment) -> Rupiah {
  claim if @sale is some(sale) and moment < sale.closes {
    result == sale.price
  } else {
    result == @regular
  }

  @sale_at(moment)?.price else @regular
}

// `entries` has to go back to the item's first price, or to thirty days before the sale.
pub fn is_new_listing(entries: [Entry], sale: Sale) -> Bool {
  sale.is_on_new_listing(entries.first()?.at else sale.opened)
}

// Whether shoppers were shown this price at this moment.
pub spec fn was_shown(entries: [Entry], price: Int, moment: Moment) -> Bool {
  any i in 0..entries.size {
    is_in_force(entries, i, moment) and entries[i].price_at(moment) == price
  }
}

spec fn is_in_force(entries: [Entry], i: Int, moment: Moment) -> Bool {
  0 <= i < entries.size
    and entries[i].at <= moment
    and (i + 1 == entries.size or moment < entries[i + 1].at or moment == entries[i].at)
}

// A price, and a moment at which it was shown.
pub data Low { price: Rupiah, at: Moment }

// The lowest price that was shown from `start` until just before `end`, if any was.
pub fn lowest(entries: [Entry], start: Moment, end: Moment) -> Low? {
  claim if result is some(low) {
    start <= low.at < end and was_shown(entries, low.price, low.at)
  }

  claim every moment: Moment {
    every i in 0..entries.size {
      if start <= moment < end and is_in_force(entries, i, moment) {
        result is some(low) and low.price <= entries[i].price_at(moment)
      }
    }
  }

  var found: Low? = none
  for i, entry in entries {
    at = max(entry.at, start)
    is_over_by_start = entry.at < start and (entries.get(i + 1)?.at else end) <= start
    if is_over_by_start or at >= end { continue }

    // An entry is cheapest at its start, since its price only changes when its sale closes.
    price = entry.price_at(at)
    if found is some(low) and low.price <= price { continue }
    found = Low { price, at }
  }

  found
}

// The sale that an offer becomes when it opens. An item with no past has nothing to be reduced
// from, so it gets no badge.
pub fn sale_for(
  entries: [Entry],
  price: Rupiah,
  opened: Moment,
  closes: Moment,
  campaign_id: Int? = none,
  details_changed: Moment? = none,
) -> Sale {
  claim result.price == price and result.opened == opened and result.closes == closes
  claim result.campaign_id == campaign_id and result.details_changed == details_changed

  // An entry that shares its time with the opening came first, so the thirty days take that in.
  low = lowest(entries, opened - thirty_days, opened + 1us)?.price else price
  has_past = entries.any(entry => entry.at < opened)
  lowest_before = if has_past { low } else { price }
  Sale { price, lowest_before, opened, closes, campaign_id, details_changed }
}

// Where a sale's `lowest_before` comes from, in a history that may go on past its opening.
pub fn low_before(entries: [Entry], sale: Sale) -> Low? {
  opening = entries.find_where(entry => {
    entry.sale is some(own) and Sale { ..own, closes: sale.closes } == sale
  })

  low = try lowest(
    entries[..(opening else entries.size)],
    sale.opened - thirty_days,
    sale.opened + 1us,
  )
  if low.price == sale.lowest_before { low } else { none }
}

// Whatever price a shopper saw in the thirty days before a sale, they save at least what its badge
// says.
pub proof fn no_shopper_is_misled(
  entries: [Entry],
  sale: Sale,
  seen_price: Rupiah,
  seen_at: Moment,
) {
  require sale == sale_for(
    entries,
    sale.price,
    sale.opened,
    sale.closes,
    campaign_id: sale.campaign_id,
    details_changed: sale.details_changed,
  )
  require sale.opened - 30 * 24h <= seen_at < sale.opened + 1us
  require was_shown(entries, seen_price, seen_at)
  claim sale.badge() == 0 or sale.badge() * seen_price <= (seen_price - sale.price) * 100
}

// Nor is a badge too modest: one point more would overstate the saving on a price that was shown.
pub proof fn no_seller_is_shortchanged(
  entries: [Entry],
  sale: Sale,
  seen_price: Rupiah,
  seen_at: Moment,
) {
  require sale == sale_for(
    entries,
    sale.price,
    sale.opened,
    sale.closes,
    campaign_id: sale.campaign_id,
    details_changed: sale.details_changed,
  )
  require sale.opened - 30 * 24h <= seen_at < sale.opened
  require was_shown(entries, seen_price, seen_at)
  claim (sale.badge() + 1) * sale.lowest_before > (sale.lowest_before - sale.price) * 100
  claim any moment: Moment {
    sale.opened - 30 * 24h <= moment <= sale.opened
      and was_shown(entries, sale.lowest_before, moment)
  }
}
