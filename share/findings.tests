import ./history { day, regular, sale_for }

fn on_day_40(entries: [Entry], price: Int) -> List<Finding> {
  of(entries, sale_for(entries, price, day(40), day(43)))
}

test "a plain reduction of a steady price raises no concern" {
  expect on_day_40([regular(10, 100)], 80).is_empty()
}

test "a raise is reported only if it came in the thirty days, and stayed" {
  expect on_day_40([regular(0, 100), regular(11, 150)], 80) == [:raised(100, 150, day(11))]
  expect on_day_40([regular(0, 100), regular(each(10, 41), 150)], 80).is_empty()
  expect on_day_40([regular(0, 100), regular(20, 150), regular(25, 100)], 80).is_empty()
}

test "a small raise doesn't hide a large one" {
  entries = [regular(0, 100), regular(20, 200), regular(21, 201)]
  expect on_day_40(entries, 80) == [:raised(100, 201, day(21))]
}

test "a short history, and the reason for having no badge, are reported" {
  expect on_day_40([regular(11, 100)], 80) == [:short_history(29)]
  expect on_day_40([regular(0, 100)], 100) == [:no_reduction(100)]
  expect on_day_40([regular(0, 1_000)], 991) == [:under_one_percent]
}
