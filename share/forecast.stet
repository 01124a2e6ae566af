// An offer's terms, and what would come of them if nothing changed in the meantime.
import json { Json }
import ./history { Entry, Sale, sale_for }
import ./rupiah { Rupiah }

pub data Terms { price: Rupiah, opens: Moment, closes: Moment }

pub Terms is Json

// `entries` is the item's history, continued up to the sale. `regular` is its price without it.
pub data Forecast { entries: List<Entry>, regular: Rupiah, sale: Sale }

// `approved` has the item's other approved offers. Shoppers will have seen those that come first,
// so their prices count too.
pub fn Forecast.new(
  past: [Entry],
  details_changed: Moment?,
  approved: [Terms],
  terms: Terms,
  now: Moment,
) -> Forecast {
  regular = past.last()?.regular else panic("an item is listed with a price")
  var entries: List<Entry> = copy past
  for earlier in approved.sorted_by(other => other.opens) {
    if earlier.opens < terms.opens {
      _ = play_out(edit entries, regular, details_changed, earlier, now)
    }
  }

  sale = play_out(edit entries, regular, details_changed, terms, now)
  Forecast { entries, regular, sale }
}

fn play_out(
  edit entries: List<Entry>,
  regular: Rupiah,
  details_changed: Moment?,
  terms: Terms,
  now: Moment,
) -> Sale {
  at = max(terms.opens, now)
  sale = sale_for(entries, terms.price, at, terms.closes, details_changed: details_changed)
  if terms.price < regular and at < terms.closes { entries.push(Entry { at, regular, sale }) }
  sale
}
