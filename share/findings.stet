// What a manager or a shopper should know about a sale, besides its badge.
import ./history { Entry, Sale, thirty_days }
import ./rupiah
import ./wib

pub type Finding =
  | raised(was: Int, to: Int, at: Moment)
  | short_history(days: Int)
  | no_reduction(lowest: Int)
  | under_one_percent

pub fn of(entries: [Entry], sale: Sale) -> List<Finding> {
  var found = List<Finding>()
  if latest_raise(entries, sale) is some(raise) { found.push(raise) }

  listed = entries.first()?.at else sale.opened
  if sale.is_on_new_listing(listed) { found.push(:short_history((sale.opened - listed) / 24h)) }

  if sale.price >= sale.lowest_before {
    found.push(:no_reduction(sale.lowest_before))
  } else if sale.badge() == 0 {
    found.push(:under_one_percent)
  }

  found
}

// A raise is measured from the lowest regular price before it, so that a seller can't hide a large
// one behind a small one.
fn latest_raise(entries: [Entry], sale: Sale) -> Finding? {
  var low = try entries.first()?.regular, previous = low, found: Finding? = none
  for entry in entries {
    if entry.at >= sale.opened { break }

    if entry.at <= sale.opened - thirty_days or entry.regular <= low {
      (low, found) = (entry.regular, none)
    } else if entry.regular != previous {
      found = :raised(low, entry.regular, entry.at)
    }

    previous = entry.regular
  }

  found
}

pub table Finding.title(self) -> Str {
  :raised(_, _, _)   => "Price raised"
  :short_history(_)  => "Short history"
  :no_reduction(_)   => "No true reduction"
  :under_one_percent => "Under 1%"
}

pub fn Finding.detail(self) -> Text {
  match self {
    :raised(was, to, at) => "The regular price went up from {rupiah.text(was)} to {rupiah.text(to)} by {wib.date(at)}, in the 30 days before the offer."
    :short_history(0) => "The item was listed less than a day before the offer."
    :short_history(days) =>
      "The item was listed only {days.with_noun("day", "days")} before the offer."
    :no_reduction(lowest) => "The item's lowest price in the 30 days before the offer is {rupiah.text(lowest)}, so there's no badge."
    :under_one_percent => "The reduction rounds down to 0%, so there's no badge."
  }
}
