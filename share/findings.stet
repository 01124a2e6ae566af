// What a manager or a shopper should know about a sale, besides its badge.
import ./history { Entry, Sale, thirty_days }
import ./rupiah { Rupiah }
import ./wib

pub type Finding =
  | raised(was: Int, to: Int, at: Moment)
  | details_changed(at: Moment)
  | short_history(days: Int)
  | no_reduction(lowest: Int)
  | under_one_percent

// A regular price, and when the seller set it.
pub data Change { at: Moment, regular: Rupiah }

// A whole history's first price and each change to it, apart from undone changes and their undos.
pub fn lasting_changes(entries: [Entry]) -> List<Change> {
  var changes = List<Change>()
  for entry in entries {
    if entry.is_undo {
      _ = changes.pop()
    } else if entry.regular != changes.last()?.regular {
      changes.push(Change { at: entry.at, regular: entry.regular })
    }
  }

  changes
}

pub fn of(changes: [Change], sale: Sale) -> List<Finding> {
  claim every at: Moment {
    result.has(:details_changed(at))
      == (sale.details_changed == at and sale.opened - 30 * 24h <= at)
  }

  var found = List<Finding>()
  if latest_raise(changes, sale) is some(raise) { found.push(raise) }

  // It came before the opening, even if a clock that was set back has dated it later.
  if sale.details_changed is some(at) and at >= sale.opened - thirty_days {
    found.push(:details_changed(at))
  }

  listed = changes.first()?.at else sale.opened
  if sale.is_on_new_listing(listed) { found.push(:short_history((sale.opened - listed) / 24h)) }

  if sale.price >= sale.lowest_before {
    found.push(:no_reduction(sale.lowest_before))
  } else if sale.badge() == 0 {
    found.push(:under_one_percent)
  }

  found
}

// A raise is measured from the lowest regular price before it, so that a seller can't hide a large
// one behind a small one.
fn latest_raise(changes: [Change], sale: Sale) -> Finding? {
  claim result is none | some(:raised(_, _, _))

  var low = try changes.first()?.regular, found: Finding? = none
  for change in changes {
    if change.at >= sale.opened { break }

    if change.at <= sale.opened - thirty_days or change.regular <= low {
      (low, found) = (change.regular, none)
    } else {
      found = :raised(low, change.regular, change.at)
    }
  }

  found
}

pub table Finding.title(self) -> Str {
  :raised(_, _, _)    => "Price raised"
  :details_changed(_) => "Details changed"
  :short_history(_)   => "Short history"
  :no_reduction(_)    => "No true reduction"
  :under_one_percent  => "Under 1%"
}

pub fn Finding.detail(self) -> Text {
  match self {
    :raised(was, to, at) => "The regular price went up from {rupiah.text(was)} to {rupiah.text(to)} by {wib.date(at)}, in the 30 days before the offer."
    :details_changed(at) => "The item's kind or description was changed on {wib.date(at)}, in the 30 days before the offer."
    :short_history(0) => "The item was listed less than a day before the offer."
    :short_history(days) =>
      "The item was listed only {days.with_noun("day", "days")} before the offer."
    :no_reduction(lowest) => "The item's lowest price in the 30 days before the offer is {rupiah.text(lowest)}, so there's no badge."
    :under_one_percent => "The reduction rounds down to 0%, so there's no badge."
  }
}
