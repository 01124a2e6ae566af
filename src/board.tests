import ../share/history { day, sale_for }
import ./catalog { Shop }

fn add_item(edit catalog: Catalog, name: Str, kind: Kind, price: Int) {
  id = catalog.items.size() + 1
  catalog.items.insert(id, Item { seller_id: "ann", name, kind })
  catalog.record(id, day(0), price, none)
}

// The sale opens on day 40.
fn add_sale(edit catalog: Catalog, id: Int, price: Int, closing_day: Int) {
  sale = sale_for(catalog.history_of(id), price, day(40), day(closing_day))
  catalog.record(id, day(40), catalog.latest(id).regular, sale)
}

// The shirt looks like 55% off, but is only 10% off. The coffee is 20% off.
fn sample() -> Catalog {
  var catalog = Catalog {}
  catalog.shops.insert("ann", Shop { name: "Toko Ann", city: "Solo" })
  add_item(edit catalog, "Gayo", :coffee, 100_000)
  add_item(edit catalog, "Shirt", :clothes, 200_000)
  add_item(edit catalog, "Beras", :staples, 90_000)
  add_item(edit catalog, "Lamp", :decor, 300_000)
  catalog.record(2, day(35), 400_000, none)
  add_sale(edit catalog, 1, 80_000, 45)
  add_sale(edit catalog, 2, 180_000, 42)
  catalog
}

fn names(filter: Filter, on_day: Int = 41) -> List<Text> {
  Board(sample(), filter, day(on_day)).cards.map(card => card.listing.name)
}

test "items are sorted by the true discount, and by what shoppers would pay" {
  expect names(Filter { order: :discount }) == ["Gayo", "Shirt", "Lamp", "Beras"]
  expect names(Filter { order: :ending }) == ["Shirt", "Gayo", "Lamp", "Beras"]
  expect names(Filter { order: :cheapest }) == ["Gayo", "Beras", "Shirt", "Lamp"]
  expect names(Filter { order: :dearest }) == ["Lamp", "Shirt", "Beras", "Gayo"]
  expect names(Filter { order: :newest }) == ["Lamp", "Beras", "Shirt", "Gayo"]
}

test "an offer stops counting the moment that it closes" {
  expect names(Filter { order: :cheapest }, on_day: 42) == ["Gayo", "Beras", "Lamp", "Shirt"]
  expect Board(sample(), Filter {}, day(42) - 1ms).badge_count == 2
  expect Board(sample(), Filter {}, day(42)).badge_count == 1
}

test "a search needs every word, in the item's name, kind, shop or city" {
  expect names(Filter { search: " SOLO coffee ann" }) == ["Gayo"]
  expect names(Filter { search: "gayo lamp" }).is_empty()
  expect names(Filter { category: :food }) == ["Gayo", "Beras"]
}

test "a trend has each day's lowest price, and then the current one" {
  shirt = copy Board(sample(), Filter { search: "shirt" }, day(43)).cards[0]
  expect shirt.trend
    == List.filled(22, 200_000)
      + List.filled(4, 400_000)
      + List.filled(3, 180_000)
      + [400_000, 400_000]
}

test "a page that's out of range gives the nearest one" {
  var catalog = sample()
  for number in 5..=26 { add_item(edit catalog, "Item {number}", :toys, 5) }
  last = Board(catalog, Filter { order: :newest, page: each(2, Int.max_value()) }, day(41))
  expect last.cards.map(card => card.listing.id) == [2, 1]
  expect last.count == 26 and last.page == 2 and last.page_count == 2
  expect Board(catalog, Filter { page: -1 }, day(41)).cards.size == 24
  expect Board(Catalog {}, Filter {}, day(41)).cards.is_empty()
}

// An item that's been listed for `age` days when its offer opens on day 40. No fifths off stands
// for 0.1%, which gets no badge.
type Age = Int where 28 <= it <= 31
type Fifths = Int where 0 <= it <= 4
data Stock { age: Age, fifths_off: Fifths }

test "by biggest discount, new listings' badges come after other badges, and before no badge" (
  stock: List<Stock>,
) {
  var catalog = Catalog {}, checked = List<Int>(), new = List<Int>(), plain = List<Int>()
  catalog.shops.insert("ann", Shop { name: "Toko Ann", city: "Solo" })
  for i, item in stock[..min(24, stock.size)] {
    id = i + 1
    catalog.items.insert(id, Item { seller_id: "ann", name: "Item {id}", kind: :toys })
    catalog.record(id, day(40 - item.age), 1_000, none)
    add_sale(edit catalog, id, min(999, 1_000 - 200 * item.fifths_off), 50)
    if item.fifths_off == 0 {
      plain.push(id)
    } else if item.age < 30 {
      new.push(id)
    } else {
      checked.push(id)
    }
  }

  // Within each group, the largest badge is first, and the newer of two that tie.
  expected =
    [checked, new, plain].flat_map(ids => ids.sorted_by(id => (-stock[id - 1].fifths_off, -id)))
  expect Board(catalog, Filter {}, day(45)).cards.map(card => card.listing.id) == expected
}
