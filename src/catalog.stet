// The part of the saved data that anyone may see.
import calls
import error
import unicode
import server/store
import ../share/campaign { Campaign }
import ../share/goods { Kind }
import ../share/history { Entry, Sale }
import ../share/rupiah { Rupiah }

// What names are compared by: the characters that a shopper can see, in any case or style.
fn reading_of(name: Str) -> Text {
  var visible = ""
  for c in unicode.nfkd(name).chars {
    if has_ink(c) { visible.push_char(c) }
  }

  unicode.name_key(visible)
}

// An empty Braille cell, and the marks for annotations and embedded objects. Unicode doesn't call
// these ignorable, but they're drawn as nothing.
fn is_drawn_blank(c: Char) -> Bool { c is '\u{2800}' | '\u{fff9}'..='\u{fffc}' }

fn has_ink(c: Char) -> Bool {
  not (c.is_space()
    or unicode.is_default_ignorable(c)
    or unicode.category(c) is :control
    or is_drawn_blank(c))
}

// That includes one in another style, such as a mathematical bold alpha, which has no script
// itself.
pub fn has_cyrillic_or_greek(name: Str) -> Bool {
  for c in "{name}{unicode.nfkd(name)}".chars {
    if unicode.is_letter(c) and unicode.script(c) is :cyrillic | :greek { return true }
  }

  false
}

// These can turn a name round, so that it's drawn as another. They're Unicode's Bidi_Control.
fn has_direction_mark(name: Str) -> Bool {
  for c in name.chars {
    if c is '\u{61c}' | '\u{200e}' | '\u{200f}' | '\u{202a}'..='\u{202e}'
        | '\u{2066}'..='\u{2069}' {
      return true
    }
  }

  false
}

// The types of names can't say this, since those that are already saved stay.
pub fn is_legible(name: Str) -> Bool {
  not has_direction_mark(name) and not reading_of(name).is_empty()
}

pub fn check_is_legible(name: Str, field: Literal) {
  claim succeeds == is_legible(name)

  if has_direction_mark(name) {
    fail calls.invalid(
      "A name can't have an invisible direction mark, since that can make it pass for another. If you pasted it, try typing it.",
      field: field,
    )
  }

  if reading_of(name).is_empty() {
    fail calls.invalid("A name needs something visible.", field: field)
  }
}

pub type ShopName = Text
  where not it.is_blank() and it.char_count() <= 40, "Enter a shop name of up to 40 characters."

pub type City = Text
  where not it.is_blank() and it.char_count() <= 40, "Enter a city of up to 40 characters."

pub data Shop { name: ShopName, city: City }

pub data ShopIndexes { name: store.Index<Text> }

pub ShopIndexes is store.Indexes<Text, Shop> {
  fn add_keys(edit self, _seller_id: Text, shop: Shop) {
    // A rule keeps new names unique. A unique index would stop the server from starting if two
    // older shops' names read the same.
    @name.add(reading_of(shop.name))
  }
}

pub type ItemName = Text
  where not it.is_blank() and it.char_count() <= 80, "Enter a name of up to 80 characters."

pub type Description = Text where it.char_count() <= 600, "Keep the description to 600 characters."

// `retired` is when it was taken off the board, which is for good. `details_changed` is when its
// kind or description last changed, unless that was before such changes were dated.
pub data Item {
  seller_id: Text,
  name: ItemName,
  kind: Kind,
  description: Description = "",
  retired: Moment? = none,
  details_changed: Moment? = none,
}

pub data ItemIndexes { seller: store.Index<Text>, name: store.Index<(Text, Text)> }

pub ItemIndexes is store.Indexes<Int, Item> {
  fn add_keys(edit self, _id: Int, item: Item) {
    @seller.add(item.seller_id)
    @name.add((item.seller_id, reading_of(item.name)))
  }
}

pub data Catalog {
  // By the seller's account id.
  shops: store.Table<Text, Shop, store.InMemory, ShopIndexes> = store.Table(),
  // Items are numbered from 1. An id from `tx.new_id()` has a counter, whose gaps could give away
  // hidden changes.
  items: store.Table<Int, Item, store.InMemory, ItemIndexes> = store.Table(),
  // By the item's id, and the entry's place in its history.
  prices: store.Table<(Int, Int), Entry> = store.Table(),
  // Numbered from 1, as items are.
  campaigns: store.Table<Int, Campaign> = store.Table(),
}

pub Catalog is store.Tables

pub fn Catalog.count_shops_named(self, name: Str) -> Int {
  @shops.count_by(it => it.name, reading_of(name))
}

pub fn Catalog.items_named(self, seller_id: Str, name: Str) -> List<Item> {
  @items.all_with_key(it => it.name, (seller_id, reading_of(name))).values()
}

// This leaves out those that have ended or been called off.
pub fn Catalog.count_campaigns_named(self, name: Str, now: Moment) -> Int {
  @campaigns.all().values().count(other => {
    other.stage(now).is_announced and reading_of(other.name) == reading_of(name)
  })
}

pub fn Catalog.campaign(self, id: Int) -> Campaign {
  @campaigns.get(id) else fail calls.not_found("There's no such campaign.")
}

// If the clock has been set back, this may be so before the campaign's opening time.
pub fn Catalog.has_had_a_sale(self, campaign_id: Int) -> Bool {
  @items.all().keys().any(item_id => @latest(item_id).sale?.campaign_id == campaign_id)
}

pub fn Catalog.item(self, id: Int) -> Item {
  @items.get(id) else fail calls.not_found("There's no such item.")
}

pub fn Catalog.item_on_board(self, id: Int) -> Item {
  if @is_retired(id) {
    fail calls.not_found("That item has been taken off the board.")
  }

  @item(id)
}

pub fn Catalog.is_retired(self, id: Int) -> Bool { @items.get(id)?.retired is not none }

// Each entry is an item's, and those are numbered from 0 with no gaps, oldest first.
pub spec fn Catalog.is_in_order(self) -> Bool {
  opaque
  every key: (Int, Int) {
    if @prices.row(key) is some(entry) {
      @items.row(key.0) is not none
        and 0 <= key.1 < @prices.count_in(:under(key.0))
        and (key.1 == 0
          or (@prices.row((key.0, key.1 - 1)) is some(previous) and previous.at <= entry.at))
    }
  }
}

// Whether these are all of the item's saved entries and no others, each in its place.
pub spec fn Catalog.is_history_of(self, item_id: Int, entries: [Entry]) -> Bool {
  every place: Int { entries.get(place) == @prices.row((item_id, place)) }
}

pub fn Catalog.history_of(self, item_id: Int) -> List<Entry> {
  claim if @is_in_order() { @is_history_of(item_id, result) }

  rows = @prices.all().under(item_id).to_list()
  prove rows.size == @prices.count_in(:under(item_id))
  prove every i in 0..rows.size { @prices.row((item_id, rows[i].0.1)) == rows[i].1 }
  prove if @is_in_order() {
    every i in 0..rows.size { rows[i].0.1 == i }
  } by {
    places_count_up(rows)
  }

  rows.map(((_, entry)) => entry)
}

// Places that rise, and are all below their own count, can only be 0, 1, 2 and so on.
proof fn places_count_up(rows: [((Int, Int), Entry)]) {
  require every i in 1..rows.size { rows[i - 1].0.1 < rows[i].0.1 }
  require every i in 0..rows.size { 0 <= rows[i].0.1 < rows.size }
  claim every i in 0..rows.size { rows[i].0.1 == i }
}

pub spec fn Catalog.last_entry(self, item_id: Int) -> Entry? {
  opaque
  place = @prices.count_in(:under(item_id)) - 1
  if -1 <= place <= Int.max_value() { @prices.row((item_id, place)) } else { none }
}

pub inline fn Catalog.latest(self, item_id: Int) -> Entry {
  claim result == @last_entry(item_id)

  @prices.get((item_id, @prices.count_under(item_id) - 1))
    else panic("an item is listed with a price")
}

// The time to read an item's history up to. It's later than `now` if the clock has been set back.
pub fn Catalog.present(self, item_id: Int, now: Moment) -> Moment {
  claim never panics
  claim result == max(now, @last_entry(item_id)?.at else now)

  last = @prices.get((item_id, @prices.count_under(item_id) - 1))
  if last is some(entry) { max(now, entry.at) } else { now }
}

pub fn Catalog.listed_at(self, item_id: Int) -> Moment {
  @prices.get((item_id, 0))?.at else panic("an item is listed with a price")
}

// Whether the entry at this place set the item's regular price, and every later one repeats that.
pub spec fn Catalog.is_latest_change(self, item_id: Int, place: Int) -> Bool {
  change = @prices.row((item_id, place)) else return false
  0 <= place < @prices.count_in(:under(item_id))
    and (place == 0 or @prices.row((item_id, place - 1))?.regular != change.regular)
    and every later: Int {
      if place < later < @prices.count_in(:under(item_id)) {
        @prices.row((item_id, later))?.regular == change.regular
      }
    }
}

// It's 0 if the item still has its first price. Any later entries only open or end offers.
pub fn Catalog.place_of_latest_change(self, item_id: Int) -> Int {
  claim every place: Int { @is_latest_change(item_id, place) == (place == result) }

  regular = @latest(item_id).regular
  var place = @prices.count_under(item_id) - 1
  while place > 0 and @prices.get((item_id, place - 1))?.regular == regular { place -= 1 }
  prove @is_latest_change(item_id, place)
  prove every other: Int { other == place or not @is_latest_change(item_id, other) } by {
    one_change_is_latest(self, item_id, place, other)
  }

  place
}

proof fn one_change_is_latest(catalog: Catalog, item_id: Int, place: Int, other: Int) {
  require catalog.is_latest_change(item_id, place)
  claim other == place or not catalog.is_latest_change(item_id, other)

  // Otherwise the later of the two would repeat the entry before it.
  prove if catalog.is_latest_change(item_id, other) and other != place {
    catalog.prices.row((item_id, max(place, other) - 1))?.regular
      == catalog.prices.row((item_id, min(place, other)))?.regular
  }
}

// Whether this item has a new last entry, with this time and sale, and no other item does.
pub spec fn Catalog.adds_entry_to(
  self,
  before: Catalog,
  item_id: Int,
  now: Moment,
  sale: Sale?,
) -> Bool {
  opaque
  @last_entry(item_id) is some(last)
    and last.at == now
    and last.sale == sale
    and (before.last_entry(item_id)?.at else now) <= now
    and every id: Int { id == item_id or @last_entry(id) == before.last_entry(id) }
}

pub inline fn Catalog.record(
  edit self,
  item_id: Int,
  now: Moment,
  regular: Rupiah,
  sale: Sale?,
  is_undo: Bool = false,
) {
  claim if succeeds { @adds_entry_to(old self, item_id, now, sale) }
  claim every key: (Int, Int) {
    (old self).prices.row(key) is none or @prices.row(key) == (old self).prices.row(key)
  }

  claim if (old self).is_in_order() and @items.row(item_id) is not none { @is_in_order() }

  place = @prices.count_under(item_id)

  // If the clock has been set back, this entry would cover up a price that shoppers have seen.
  if place > 0 { @check_clock(item_id, now) }

  @prices.insert((item_id, place), Entry { at: now, regular, sale, is_undo })
}

pub fn Catalog.check_clock(self, item_id: Int, now: Moment) {
  if now < @latest(item_id).at {
    fail error.bad_request("The server's clock is behind this item's last price. Try again later.")
  }
}
