// An offer's terms, and what would come of them if nothing changed in the meantime.
import json { Json }
import ./history { Entry, Sale, sale_for, thirty_days }
import ./rupiah { Rupiah }

pub data Terms { price: Rupiah, opens: Moment, closes: Moment }

pub Terms is Json

// All that an item's forecasts go by. `approved` has the terms of its approved offers. An offer
// whose opening time is before `earliest_opening` is forecast to open then.
pub data Basis {
  history: List<Entry>,
  details_changed: Moment?,
  approved: List<Terms>,
  earliest_opening: Moment,
} where history.last() is some(last) and last.at < earliest_opening

pub fn Basis.new(
  take history: List<Entry>,
  details_changed: Moment?,
  take approved: List<Terms>,
  now: Moment,
) -> Basis {
  Basis { earliest_opening: earliest_opening(history, now), history, details_changed, approved }
}

// The time that a forecast takes as the present. An offer that opened then would have the same low
// as one that opened `now`, and come after every price. The exact time won't do, since a page
// that's following changes would be sent every reply again and again. So this only moves on when a
// minute begins, or a price is set or becomes thirty days old. Offers close on whole minutes.
pub fn earliest_opening(past: [Entry], now: Moment) -> Moment {
  after_last = (past.last()?.at else panic("an item is listed with a price")) + 1ms
  present = max(now, after_last)
  settled = max(present.round_down(1m), after_last)
  aged = past.partition_point(entry => entry.at + thirty_days <= present)
  if aged == 0 { return settled }

  // An entry that shares its time with the next still counts at exactly thirty days.
  max(settled, min(present, past[aged - 1].at + thirty_days + 1ms))
}

// The item's price without an offer.
pub fn Basis.regular(self) -> Rupiah { @history[@history.size - 1].regular }

// `entries` is all of the Basis's history, continued up to the sale.
pub data Forecast { entries: List<Entry>, sale: Sale }

// Shoppers will have seen the approved offers that come first, so their prices count too.
pub fn Forecast.new(basis: Basis, terms: Terms) -> Forecast {
  var entries = copy basis.history
  for earlier in basis.approved.sorted_by(other => other.opens) {
    if earlier.opens < terms.opens { _ = play_out(edit entries, basis, earlier) }
  }

  sale = play_out(edit entries, basis, terms)
  Forecast { entries, sale }
}

fn play_out(edit entries: List<Entry>, basis: Basis, terms: Terms) -> Sale {
  (at, regular) = (max(terms.opens, basis.earliest_opening), basis.regular())
  sale = sale_for(entries, terms.price, at, terms.closes, details_changed: basis.details_changed)
  if terms.price < regular and at < terms.closes { entries.push(Entry { at, regular, sale }) }
  sale
}
