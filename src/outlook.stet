// The Basis of an item's forecasts, arranged so that a list can check each of the item's offers
// without going through the whole history again. outlook.tests compares the answers.
import ../share/findings { Change, Finding }
import ../share/forecast { Basis, Forecast, Terms }
import ../share/history { Entry, Sale, thirty_days }
import ../share/rupiah { Rupiah }

// For each place in the history, `cheapest` has the place of the lowest price from there on.
// `lowest_regular` has the same for `changes`.
pub type Outlook {
  pub readonly basis: Basis,
  changes: List<Change>,
  cheapest: List<Int>,
  lowest_regular: List<Int>,
}

pub fn Outlook.new(take basis: Basis) -> Outlook {
  changes = findings.lasting_changes(basis.history)
  Outlook {
    cheapest: places_of_lowest(basis.history.map(entry => entry.price_at(entry.at))),
    lowest_regular: places_of_lowest(changes.map(change => change.regular)),
    basis,
    changes,
  }
}

fn places_of_lowest(prices: [Int]) -> List<Int> {
  var places = List.filled(prices.size, 0), lowest = prices.size - 1
  for i in reverse 0..prices.size {
    if prices[i] < prices[lowest] { lowest = i }
    places[i] = lowest
  }

  places
}

// The regular price at the moment that this sale opened.
pub fn Outlook.regular_at_opening(self, sale: Sale) -> Rupiah {
  @leading_up_to(sale.opened).first_where(entry => entry.sale?.opened == sale.opened)?.regular
    else panic("opening an offer records its sale")
}

// The entries of the thirty days up to and including an opening.
fn Outlook.leading_up_to(self, opened: Moment) -> [Entry] {
  entries = @basis.history
  first = max(0, entries.partition_point(entry => entry.at < opened - thirty_days) - 1)
  entries[first..entries.partition_point(entry => entry.at <= opened)]
}

// The sale of the Forecast for these terms, from only the few prices that can decide it.
pub fn Outlook.expected_sale(self, terms: Terms) -> Sale {
  claim result.price == terms.price

  Basis { history: _, details_changed, approved, earliest_opening } = @basis
  start = max(terms.opens, earliest_opening) - thirty_days

  // Of the earlier offers that shoppers will see in the thirty days, only the cheapest matters.
  earlier = approved.filter(other => {
    other.opens < terms.opens and other.closes > max(start, earliest_opening)
  })

  deciding = Basis {
    history: @deciding_entries(start),
    details_changed,
    approved: if earlier.min_by(other => other.price) is some(cheapest) { [cheapest] } else { [] },
    earliest_opening,
  }

  Forecast(deciding, terms).sale
}

// The entry that's in force at `start`, the lowest from then on, and the last.
fn Outlook.deciding_entries(self, start: Moment) -> List<Entry> {
  entries = @basis.history
  last = entries.size - 1
  before = entries.partition_point(entry => entry.at < start)
  through = entries.partition_point(entry => entry.at <= start)

  // An item that was listed after `start` has nothing before it, so its first entry stands in.
  Set.of([max(0, through - 1), @cheapest[min(before, last)], last].sorted())
    .map(place => entries[place])
}

// These are the findings that the whole history gives.
pub fn Outlook.findings_on(self, sale: Sale) -> List<Finding> {
  first = max(0, @changes.partition_point(change => change.at <= sale.opened - thirty_days) - 1)
  last = @changes.size - 1
  if sale.opened <= @changes[last].at { return findings.of(@changes[first..], sale) }

  // Only the price that the thirty days began with, their lowest and their last can matter.
  findings.of([first, @lowest_regular[first], last].map(place => @changes[place]), sale)
}
