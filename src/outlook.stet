// An item's history and its approved offers, arranged so that a list can check each of the item's
// offers without going through the whole history again. outlook.tests compares the answers.
import ../share/forecast { Forecast, Terms }
import ../share/history { Entry, thirty_days }

// For each place in `entries`, `cheapest` has the place of the lowest price from there on, and
// `lowest_regular` that of the lowest regular price. `last_change` is where the regular price last
// changed.
pub type Outlook {
  entries: List<Entry>,
  approved: List<Terms>,
  cheapest: List<Int>,
  lowest_regular: List<Int>,
  last_change: Int,
}

pub fn Outlook.new(take entries: List<Entry>, take approved: List<Terms>) -> Outlook {
  regular = entries.last()?.regular else panic("an item is listed with a price")
  Outlook {
    cheapest: places_of_lowest(entries.map(entry => entry.price_at(entry.at))),
    lowest_regular: places_of_lowest(entries.map(entry => entry.regular)),
    last_change: (entries.find_last_where(entry => entry.regular != regular) else -1) + 1,
    entries,
    approved,
  }
}

fn places_of_lowest(prices: [Int]) -> List<Int> {
  var places = List.filled(prices.size, 0), lowest = prices.size - 1
  for i in reverse 0..prices.size {
    if prices[i] < prices[lowest] { lowest = i }
    places[i] = lowest
  }

  places
}

// The entries of the thirty days up to and including an opening.
pub fn Outlook.leading_up_to(self, opened: Moment) -> List<Entry> {
  first = max(0, @entries.partition_point(entry => entry.at < opened - thirty_days) - 1)
  copy @entries[first..@entries.partition_point(entry => entry.at <= opened)]
}

// This has the same sale and findings as a forecast from the whole history, but it has too few
// entries for a chart.
pub fn Outlook.forecast(self, terms: Terms, now: Moment) -> Forecast {
  opening = max(terms.opens, now)
  start = opening - thirty_days
  is_clock_behind = now <= @entries[@entries.size - 1].at
  if is_clock_behind { return Forecast(@entries, @approved, terms, now) }

  // Of the earlier offers that shoppers will see in the thirty days, only the cheapest matters.
  earlier = @approved.filter(other => other.opens < terms.opens and other.closes > max(start, now))
  cheapest: List<Terms> = if earlier.min_by(other => other.price) is some(other) {
    [other]
  } else {
    []
  }

  Forecast(@deciding_entries(start), cheapest, terms, now)
}

// The entry that's in force at `start`, the two lowest from then on, and both sides of the last
// change.
fn Outlook.deciding_entries(self, start: Moment) -> List<Entry> {
  last = @entries.size - 1
  before = @entries.partition_point(entry => entry.at < start)
  through = @entries.partition_point(entry => entry.at <= start)
  places = [
    through - 1,
    @cheapest[min(before, last)],
    @lowest_regular[min(through, last)],
    @last_change - 1,
    @last_change,
  ]

  // An item that was listed after `start` has nothing before it, so its first entry stands in.
  Set.of(places.map(place => max(0, place)).sorted()).map(place => @entries[place])
}
