// An item's history and its approved offers, arranged so that a list can check each of the item's
// offers without going through the whole history again. outlook.tests compares the answers.
import ../share/findings { Change, Finding }
import ../share/forecast { Forecast, Terms, earliest_opening }
import ../share/history { Entry, Sale, thirty_days }

// For each place in `entries`, `cheapest` has the place of the lowest price from there on.
// `lowest_regular` has the same for `changes`.
pub type Outlook {
  entries: List<Entry>,
  details_changed: Moment?,
  changes: List<Change>,
  approved: List<Terms>,
  cheapest: List<Int>,
  lowest_regular: List<Int>,
}

pub fn Outlook.new(
  take entries: List<Entry>,
  details_changed: Moment?,
  take approved: List<Terms>,
) -> Outlook {
  changes = findings.lasting_changes(entries)
  Outlook {
    cheapest: places_of_lowest(entries.map(entry => entry.price_at(entry.at))),
    lowest_regular: places_of_lowest(changes.map(change => change.regular)),
    entries,
    details_changed,
    changes,
    approved,
  }
}

fn places_of_lowest(prices: [Int]) -> List<Int> {
  var places = List.filled(prices.size, 0), lowest = prices.size - 1
  for i in reverse 0..prices.size {
    if prices[i] < prices[lowest] { lowest = i }
    places[i] = lowest
  }

  places
}

// The entries of the thirty days up to and including an opening.
pub fn Outlook.leading_up_to(self, opened: Moment) -> List<Entry> {
  first = max(0, @entries.partition_point(entry => entry.at < opened - thirty_days) - 1)
  copy @entries[first..@entries.partition_point(entry => entry.at <= opened)]
}

pub fn Outlook.earliest_opening(self, now: Moment) -> Moment { earliest_opening(@entries, now) }

// This has the same sale as a forecast from the whole history, but it has too few entries for a
// chart or for findings.
pub fn Outlook.forecast(self, terms: Terms, now: Moment) -> Forecast {
  opening = max(terms.opens, now)
  start = opening - thirty_days
  is_clock_behind = now <= @entries[@entries.size - 1].at
  if is_clock_behind {
    return Forecast(@entries, @details_changed, @approved, terms, now)
  }

  // Of the earlier offers that shoppers will see in the thirty days, only the cheapest matters.
  earlier = @approved.filter(other => other.opens < terms.opens and other.closes > max(start, now))
  cheapest: List<Terms> = if earlier.min_by(other => other.price) is some(other) {
    [other]
  } else {
    []
  }

  Forecast(@deciding_entries(start), @details_changed, cheapest, terms, now)
}

// The entry that's in force at `start`, the lowest from then on, and the last.
fn Outlook.deciding_entries(self, start: Moment) -> List<Entry> {
  last = @entries.size - 1
  before = @entries.partition_point(entry => entry.at < start)
  through = @entries.partition_point(entry => entry.at <= start)

  // An item that was listed after `start` has nothing before it, so its first entry stands in.
  Set.of([max(0, through - 1), @cheapest[min(before, last)], last].sorted())
    .map(place => @entries[place])
}

// These are the findings that the whole history gives.
pub fn Outlook.findings_on(self, sale: Sale) -> List<Finding> {
  first = max(0, @changes.partition_point(change => change.at <= sale.opened - thirty_days) - 1)
  last = @changes.size - 1
  if sale.opened <= @changes[last].at { return findings.of(@changes[first..], sale) }

  // Only the price that the thirty days began with, their lowest and their last can matter.
  findings.of([first, @lowest_regular[first], last].map(place => @changes[place]), sale)
}
