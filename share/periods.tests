import ./history { Days, Step, day, generated, regular, sale_for, seen_on }

test "an offer is one period, even if the regular price changes while it runs" {
  sale = sale_for([regular(0, 100)], 80, day(5), day(9))
  entries = [
    regular(0, 100),
    Entry { at: day(5), regular: 100, sale },
    Entry { at: day(7), regular: 120, sale },
  ]
  expect between(entries, day(1), day(20)) == [
    Period { start: day(1), end: day(5), price: 100, is_offer: false },
    Period { start: day(5), end: day(9), price: 80, is_offer: true },
    Period { start: day(9), end: day(20), price: 120, is_offer: false },
  ]
}

test "each day is in one period, which has the price that was seen" (
  steps: List<Step>,
  start: Days,
) {
  entries = generated(steps)
  periods = between(entries, day(start), day(start + 30))
  for number in 0..60 {
    found = periods.filter(period => period.start <= day(number) < period.end)
    seen = if start <= number < start + 30 { seen_on(entries, number) } else { none }
    expect found.size <= 1 and found.first()?.price == seen
  }
}
