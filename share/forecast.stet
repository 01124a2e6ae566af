// An offer's terms, and what would come of them if nothing changed in the meantime.
import json { Json }
import ./history { Entry, Sale, sale_for, thirty_days }
import ./rupiah { Rupiah }

pub data Terms { price: Rupiah, opens: Moment, closes: Moment }

pub Terms is Json

// `entries` is the item's history, continued up to the sale. `regular` is its price without it.
pub data Forecast { entries: List<Entry>, regular: Rupiah, sale: Sale }

// The time that a forecast takes as the present. An offer that opened then would have the same low
// as one that opened `now`, and come after every price. The exact time won't do, since a page
// that's following changes would be sent every reply again and again. So this only moves on when a
// minute begins, or a price is set or becomes thirty days old. Offers close on whole minutes.
pub fn earliest_opening(past: [Entry], now: Moment) -> Moment {
  after_last = (past.last()?.at else panic("an item is listed with a price")) + 1ms
  present = max(now, after_last)
  settled = max(present.round_down(1m), after_last)
  aged = past.partition_point(entry => entry.at + thirty_days <= present)
  if aged == 0 { return settled }

  // An entry that shares its time with the next still counts at exactly thirty days.
  max(settled, min(present, past[aged - 1].at + thirty_days + 1ms))
}

// `approved` has the item's other approved offers. Shoppers will have seen those that come first,
// so their prices count too.
pub fn Forecast.new(
  past: [Entry],
  details_changed: Moment?,
  approved: [Terms],
  terms: Terms,
  now: Moment,
) -> Forecast {
  regular = past.last()?.regular else panic("an item is listed with a price")
  var entries: List<Entry> = copy past
  for earlier in approved.sorted_by(other => other.opens) {
    if earlier.opens < terms.opens {
      _ = play_out(edit entries, regular, details_changed, earlier, now)
    }
  }

  sale = play_out(edit entries, regular, details_changed, terms, now)
  Forecast { entries, regular, sale }
}

fn play_out(
  edit entries: List<Entry>,
  regular: Rupiah,
  details_changed: Moment?,
  terms: Terms,
  now: Moment,
) -> Sale {
  at = max(terms.opens, now)
  sale = sale_for(entries, terms.price, at, terms.closes, details_changed: details_changed)
  if terms.price < regular and at < terms.closes { entries.push(Entry { at, regular, sale }) }
  sale
}
