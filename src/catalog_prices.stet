// Reading and adding to each item's history of prices, and the proofs that it's kept in order.
part of catalog

// Each entry is an item's, and those are numbered from 0 with no gaps, oldest first.
pub spec fn Catalog.is_in_order(self) -> Bool {
  opaque
  every key: (Int, Int) {
    if @prices.row(key) is some(entry) {
      @items.row(key.0) is not none
        and 0 <= key.1 < @prices.count_in(:under(key.0))
        and (key.1 == 0
          or (@prices.row((key.0, key.1 - 1)) is some(previous) and previous.at <= entry.at))
    }
  }
}

// Whether these are all of the item's saved entries and no others, each in its place.
pub spec fn Catalog.is_history_of(self, item_id: Int, entries: [Entry]) -> Bool {
  every place: Int { entries.get(place) == @prices.row((item_id, place)) }
}

pub fn Catalog.history_of(self, item_id: Int) -> List<Entry> {
  claim if @is_in_order() { @is_history_of(item_id, result) }

  rows = @prices.all().under(item_id).to_list()
  prove rows.size == @prices.count_in(:under(item_id))
  prove every i in 0..rows.size { @prices.row((item_id, rows[i].0.1)) == rows[i].1 }
  prove if @is_in_order() {
    every i in 0..rows.size { rows[i].0.1 == i }
  } by {
    places_count_up(rows)
  }

  rows.map(((_, entry)) => entry)
}

// Places that rise, and are all below their own count, can only be 0, 1, 2 and so on.
proof fn places_count_up(rows: [((Int, Int), Entry)]) {
  require every i in 1..rows.size { rows[i - 1].0.1 < rows[i].0.1 }
  require every i in 0..rows.size { 0 <= rows[i].0.1 < rows.size }
  claim every i in 0..rows.size { rows[i].0.1 == i }
}

pub spec fn Catalog.last_entry(self, item_id: Int) -> Entry? {
  opaque
  place = @prices.count_in(:under(item_id)) - 1
  if -1 <= place <= Int.max_value() { @prices.row((item_id, place)) } else { none }
}

pub inline fn Catalog.latest(self, item_id: Int) -> Entry {
  claim result == @last_entry(item_id)

  @prices.get((item_id, @prices.count_under(item_id) - 1))
    else panic("an item is listed with a price")
}

// The time to read an item's history up to. It's later than `now` if the clock has been set back.
pub fn Catalog.present(self, item_id: Int, now: Moment) -> Moment {
  claim never panics
  claim result == max(now, @last_entry(item_id)?.at else now)

  last = @prices.get((item_id, @prices.count_under(item_id) - 1))
  if last is some(entry) { max(now, entry.at) } else { now }
}

pub fn Catalog.listed_at(self, item_id: Int) -> Moment {
  @prices.get((item_id, 0))?.at else panic("an item is listed with a price")
}

// Whether the entry at this place set the item's regular price, and every later one repeats that.
pub spec fn Catalog.is_latest_change(self, item_id: Int, place: Int) -> Bool {
  change = @prices.row((item_id, place)) else return false
  0 <= place < @prices.count_in(:under(item_id))
    and (place == 0 or @prices.row((item_id, place - 1))?.regular != change.regular)
    and every later: Int {
      if place < later < @prices.count_in(:under(item_id)) {
        @prices.row((item_id, later))?.regular == change.regular
      }
    }
}

// It's 0 if the item still has its first price. Any later entries only open or end offers.
pub fn Catalog.place_of_latest_change(self, item_id: Int) -> Int {
  claim every place: Int { @is_latest_change(item_id, place) == (place == result) }

  regular = @latest(item_id).regular
  var place = @prices.count_under(item_id) - 1
  while place > 0 and @prices.get((item_id, place - 1))?.regular == regular { place -= 1 }
  prove @is_latest_change(item_id, place)
  prove every other: Int { other == place or not @is_latest_change(item_id, other) } by {
    one_change_is_latest(self, item_id, place, other)
  }

  place
}

proof fn one_change_is_latest(catalog: Catalog, item_id: Int, place: Int, other: Int) {
  require catalog.is_latest_change(item_id, place)
  claim other == place or not catalog.is_latest_change(item_id, other)

  // Otherwise the later of the two would repeat the entry before it.
  prove if catalog.is_latest_change(item_id, other) and other != place {
    catalog.prices.row((item_id, max(place, other) - 1))?.regular
      == catalog.prices.row((item_id, min(place, other)))?.regular
  }
}

// Whether this item has a new last entry, with this time and sale, and no other item does.
pub spec fn Catalog.adds_entry_to(
  self,
  before: Catalog,
  item_id: Int,
  now: Moment,
  sale: Sale?,
) -> Bool {
  opaque
  @last_entry(item_id) is some(last)
    and last.at == now
    and last.sale == sale
    and (before.last_entry(item_id)?.at else now) <= now
    and every id: Int { id == item_id or @last_entry(id) == before.last_entry(id) }
}

pub inline fn Catalog.record(
  edit self,
  item_id: Int,
  now: Moment,
  regular: Rupiah,
  sale: Sale?,
  is_undo: Bool = false,
) {
  claim if succeeds { @adds_entry_to(old self, item_id, now, sale) }
  claim every key: (Int, Int) {
    (old self).prices.row(key) is none or @prices.row(key) == (old self).prices.row(key)
  }

  claim if (old self).is_in_order() and @items.row(item_id) is not none { @is_in_order() }

  place = @prices.count_under(item_id)

  // If the clock has been set back, this entry would cover up a price that shoppers have seen.
  if place > 0 { @check_clock(item_id, now) }

  @prices.insert((item_id, place), Entry { at: now, regular, sale, is_undo })
}

pub fn Catalog.check_clock(self, item_id: Int, now: Moment) {
  if now < @latest(item_id).at {
    fail error.bad_request("The server's clock is behind this item's last price. Try again later.")
  }
}
