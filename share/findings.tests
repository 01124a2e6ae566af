import ./history { day, regular, sale_for }

fn on_day_40(entries: [Entry], price: Int) -> List<Finding> {
  of(lasting_changes(entries), sale_for(entries, price, day(40), day(43)))
}

test "a plain reduction of a steady price raises no concern" {
  expect on_day_40([regular(10, 100)], 80).is_empty()
}

test "a raise is reported only if it came in the thirty days, and stayed" {
  expect on_day_40([regular(0, 100), regular(11, 150)], 80) == [:raised(100, 150, day(11))]
  expect on_day_40([regular(0, 100), regular(each(10, 41), 150)], 80).is_empty()
  expect on_day_40([regular(0, 100), regular(20, 150), regular(25, 100)], 80).is_empty()
}

test "a small raise doesn't hide a large one" {
  entries = [regular(0, 100), regular(20, 200), regular(21, 201)]
  expect on_day_40(entries, 80) == [:raised(100, 201, day(21))]
}

test "a short history, and the reason for having no badge, are reported" {
  expect on_day_40([regular(11, 100)], 80) == [:short_history(29)]
  expect on_day_40([regular(0, 100)], 100) == [:no_reduction(100)]
  expect on_day_40([regular(0, 1_000)], 991) == [:under_one_percent]
}

test "changed details are reported from the first moment of the thirty days" {
  entries = [regular(0, 100)]
  (at, is_reported) =
    each((day(10) - 1ms, false), (day(10), true), (day(40), true), (day(41), true))
  sale = sale_for(entries, 80, day(40), day(43), details_changed: at)
  expect sale.badge() == 20
  expect of(lasting_changes(entries), sale)
    == if is_reported { [Finding.details_changed(at)][..] } else { [] }
}

fn undo(on_day: Int, price: Rupiah) -> Entry { Entry { ..regular(on_day, price), is_undo: true } }

test "an undone change is no raise, even if the thirty days begin or end before its undo" {
  (slip, (typed, undone)) = (each(10, 1_000), each((20, 20), (10, 11), (39, 41)))
  expect on_day_40([regular(0, 100), regular(typed, slip), undo(undone, 100)], 8).is_empty()
}

test "an undone change neither hides another raise, nor alters its figures or its date" {
  slip = each(20, 200, 300, 4_000)
  entries = [regular(0, 200), regular(20, 400), regular(25, slip), undo(25, 400)]
  expect on_day_40(entries, 15) == [:raised(200, 400, day(20))]
  expect on_day_40(entries + [regular(30, 500)], 15) == [:raised(200, 500, day(30))]
}

test "an undo takes back only the latest change, even if an offer has repeated its price" {
  entries = [
    regular(0, 100), regular(20, 110), regular(20, 1_100), regular(21, 1_100), undo(21, 110),
  ]
  expect on_day_40(entries, 80) == [:raised(100, 110, day(20))]
}
