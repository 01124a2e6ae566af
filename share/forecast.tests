import ./history { day, regular }

pub fn three_days_from(opening_day: Int, price: Rupiah) -> Terms {
  Terms { price, opens: day(opening_day), closes: day(opening_day + 3) }
}

test "a forecast leaves out a low price that will be too old by the opening" {
  past = [regular(0, 100_000), regular(10, 150_000)]
  expect Forecast(Basis(past, none, [], day(20)), three_days_from(39, 90_000)).sale.badge() == 10
  expect Forecast(Basis(past, none, [], day(20)), three_days_from(40, 90_000)).sale.badge() == 40
}

test "an approved offer counts if it comes first, and not if it comes later" {
  approved = [three_days_from(50, 10_000), three_days_from(30, 80_000)]
  forecast =
    Forecast(Basis([regular(0, 100_000)], none, approved, day(20)), three_days_from(40, 60_000))
  expect forecast.sale.lowest_before == 80_000 and forecast.sale.badge() == 25
  expect forecast.entries.map(entry => entry.at) == [day(0), day(30), day(40)]
}

test "an offer whose opening time has passed would open now" {
  forecast = Forecast(Basis([regular(0, 100_000)], none, [], day(11)), three_days_from(10, 60_000))
  expect forecast.sale.opened == day(11)
}

test "an offer that isn't below the regular price adds nothing to the history" {
  past = [regular(0, 100_000)]
  expect Forecast(Basis(past, none, [], day(5)), three_days_from(10, 100_000)).entries == past
}

// Times are whole steps of ten seconds, so that they often tie, and often fall on a minute.
type Steps = Int where 0 <= it <= 7

data Move { wait: Steps, price: Steps, sale_minutes: Steps? }

test "an offer has the same low at the earliest opening as it would have now" (
  first: Move,
  moves: List<Move>,
  later: Steps?,
) {
  var past = List<Entry>(), at = day(0)
  for move in [first] + moves {
    at += 10s * move.wait
    price = 100 + move.price
    sale = move.sale_minutes.map(
      minutes => sale_for(past, price - 10, at, at.round_down(1m) + 1m * (minutes + 1))
    )
    past.push(Entry { at, regular: price, sale })
  }

  if later is some(wait) { past.push(Entry { at: day(30) + 10s * wait, regular: 200 }) }
  for step in 0..30 {
    for now in [day(30) + 10s * step, day(30) + 10s * step + 1ms] {
      present = max(now, past[past.size - 1].at + 1ms)
      opening = earliest_opening(past, now)
      expect present - 1m < opening <= present and past.all(entry => entry.at < opening)
      expect sale_for(past, 50, opening, day(31)).lowest_before
        == sale_for(past, 50, present, day(31)).lowest_before
    }
  }
}
