pub fn day(number: Int) -> Moment { Moment.epoch() + 24h * number }

pub fn regular(from_day: Int, price: Rupiah) -> Entry {
  Entry { at: day(from_day), regular: price }
}

fn sale_on(opening_day: Int, entries: [Entry], price: Rupiah) -> Sale {
  sale_for(entries, price, day(opening_day), day(opening_day + 3))
}

test "raising the price before an offer doesn't make its badge larger" {
  sale = sale_on(40, [regular(0, 100_000), regular(35, 180_000)], 90_000)
  expect sale.lowest_before == 100_000 and sale.badge() == 10
}

test "a price counts if it was shown for any part of the thirty days" {
  raised = regular(10, 150_000)
  expect sale_on(40, [regular(0, 100_000), raised], 90_000).lowest_before == 150_000

  raised_later = Entry { ..raised, at: raised.at + 1ms }
  expect sale_on(40, [regular(0, 100_000), raised_later], 90_000).lowest_before == 100_000
}

test "an earlier offer's price counts until thirty days after it closed" {
  earlier = sale_on(5, [regular(0, 100_000)], 70_000)
  entries = [regular(0, 100_000), Entry { at: day(5), regular: 100_000, sale: earlier }]
  expect sale_on(37, entries, 70_000).badge() == 0
  expect sale_on(38, entries, 70_000).badge() == 30
}

test "an item with no past gets no badge" {
  expect sale_on(5, [], 1).badge() == 0
  expect sale_on(5, [regular(5, 100_000)], 1).badge() == 0
}

test "a price counts even if it shares its time with the next one, or with the opening" {
  blip = each(20, 40)
  entries = [regular(0, 100_000), regular(blip, 85_000), regular(blip, 100_000)]
  expect sale_on(40, entries, 80_000).lowest_before == 85_000
}

// One step of a generated history. A gap of no days makes a tie.
pub type Days = Int where 0 <= it <= 12
pub data Step { gap: Days, price: u8, sale: (u8, Days)? }

pub fn generated(steps: [Step]) -> List<Entry> {
  var entries = List<Entry>(), today = 0
  for step in steps {
    today += step.gap
    price = Int(step.price) + 2
    sale = step.sale.map(((cut, length)) => {
      sale_for(entries, Int(cut) % (price - 1) + 1, day(today), day(today + length))
    })

    entries.push(Entry { at: day(today), regular: price, sale })
  }

  entries
}

// A plain model: what a shopper who looks on that day sees.
pub fn seen_on(entries: [Entry], number: Int) -> Int? {
  entry = try entries.last_where(it => it.at <= day(number))
  if entry.sale is some(sale) and sale.closes > day(number) { sale.price } else { entry.regular }
}

test "the lowest price is what a shopper who looked every day would find" (
  steps: List<Step>,
  start: Days,
  length: Days,
) {
  entries = generated(steps)
  seen = List.filled_by(length * 3, i => seen_on(entries, start + i)).filter_map(price => price)

  // They also look just after each change, so they see a price that's replaced on the same day.
  glimpsed = List.filled_by(length * 3, i => start + i).flat_map(number => {
    List
      .filled_by(entries.size, i => i)
      .filter(i => entries[i].at == day(number))
      .filter_map(i => seen_on(entries[..i + 1], number))
  })

  expect lowest(entries, day(start), day(start + length * 3))?.price == (seen + glimpsed).min()
}

test "a sale's low is found where it was first shown, and isn't the sale's own price" {
  past = [regular(0, 100_000), regular(20, 85_000), regular(20, 100_000), regular(30, 85_000)]
  sale = sale_on(40, past, 50_000)
  entries = past[..] + [Entry { at: day(40), regular: 85_000, sale }]
  for shown in [sale, Sale { ..sale, closes: day(41) }] {
    expect low_before(entries, shown) == Low { price: 85_000, at: day(20) }
  }

  expect low_before(past, sale_on(70, past, 90_000)) == Low { price: 85_000, at: day(40) }
}
