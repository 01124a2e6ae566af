import ./history { day, regular }

pub fn three_days_from(opening_day: Int, price: Rupiah) -> Terms {
  Terms { price, opens: day(opening_day), closes: day(opening_day + 3) }
}

test "a forecast leaves out a low price that will be too old by the opening" {
  past = [regular(0, 100_000), regular(10, 150_000)]
  expect Forecast(past, none, [], three_days_from(39, 90_000), day(20)).sale.badge() == 10
  expect Forecast(past, none, [], three_days_from(40, 90_000), day(20)).sale.badge() == 40
}

test "an approved offer counts if it comes first, and not if it comes later" {
  approved = [three_days_from(50, 10_000), three_days_from(30, 80_000)]
  forecast = Forecast([regular(0, 100_000)], none, approved, three_days_from(40, 60_000), day(20))
  expect forecast.sale.lowest_before == 80_000 and forecast.sale.badge() == 25
  expect forecast.entries.map(entry => entry.at) == [day(0), day(30), day(40)]
}

test "an offer whose opening time has passed would open now" {
  forecast = Forecast([regular(0, 100_000)], none, [], three_days_from(10, 60_000), day(11))
  expect forecast.sale.opened == day(11)
}

test "an offer that isn't below the regular price adds nothing to the history" {
  past = [regular(0, 100_000)]
  expect Forecast(past, none, [], three_days_from(10, 100_000), day(5)).entries == past
}
