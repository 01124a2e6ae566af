// A history as the stretches of time in which shoppers saw one price, for charts and tables.
import ./history { Entry }

pub data Period { start: Moment, end: Moment, price: Int, is_offer: Bool }

// The periods from `start` until `end`, oldest first.
pub fn between(entries: [Entry], start: Moment, end: Moment) -> List<Period> {
  var periods = List<Period>()
  for i, entry in entries {
    (from, until) = (max(entry.at, start), min(entries.get(i + 1)?.at else end, end))
    sale_end = min(entry.sale_at(from)?.closes else from, until)
    add(edit periods, Period {
      start: from,
      end: sale_end,
      price: entry.price_at(from),
      is_offer: true,
    })

    add(edit periods, Period { start: sale_end, end: until, price: entry.regular, is_offer: false })
  }

  periods
}

fn add(edit periods: List<Period>, next: Period) {
  if next.start >= next.end { return }

  if periods.last() is some(last) and (last.price, last.is_offer) == (next.price, next.is_offer) {
    periods[periods.size - 1].end = next.end
  } else {
    periods.push(next)
  }
}
