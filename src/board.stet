// Searching, sorting and paging the sale board. This is given only the Catalog, so nothing that's
// hidden can affect it.
import text_search
import ../share/goods { Category, Kind }
import ../share/history { Entry, Sale, lowest }
import ../share/wib
import ./catalog { Catalog, Item }

pub type Order = discount | ending | cheapest | dearest | newest

pub type SearchText = Text where it.size <= 400, "Search for something shorter."

pub data Filter {
  search: SearchText = "",
  category: Category? = none,
  order: Order = :discount,
  page: Int = 1,
}

// An item as shoppers see it now. `price` is what they'd pay.
pub data Listing {
  key id: Int,
  name: Text,
  kind: Kind,
  shop: Text,
  city: Text,
  price: Int,
  sale: Sale?,
}

pub fn Listing.new(catalog: Catalog, id: Int, item: Item, now: Moment) -> Listing {
  shop = catalog.shops.get(item.seller_id) else panic("listing an item takes a shop")
  latest = catalog.latest(id)
  Listing {
    id,
    name: item.name,
    kind: item.kind,
    shop: shop.name,
    city: shop.city,
    price: latest.price_at(now),
    sale: latest.sale_at(now),
  }
}

fn Listing.badge(self) -> Int { @sale?.badge() else 0 }

// The `words` have been folded, so that case and accents don't matter.
fn Listing.matches(self, category: Category?, words: [Text]) -> Bool {
  if category is some(wanted) and @kind.category != wanted { return false }
  if words.is_empty() { return true }
  text = text_search.fold("{@name} {@kind.label} {@shop} {@city}")
  words.all(word => text.contains(word))
}

// `trend` has the lowest price of each of the last thirty days, and then the current one.
pub data Card { listing: Listing, trend: List<Int> }

pub fn Card.new(catalog: Catalog, listing: Listing, now: Moment) -> Card {
  Card { listing, trend: daily_lows(catalog.history_of(listing.id), now) + [listing.price] }
}

fn daily_lows(entries: [Entry], now: Moment) -> List<Int> {
  var lows = List<Int>()
  for days_ago in reverse 0..30 {
    end = wib.next_midnight(now) - 24h * days_ago
    if lowest(entries, end - 24h, end) is some(low) { lows.push(low.price) }
  }

  lows
}

// The counts are of all that match the filter, on any page.
pub data Board { cards: List<Card>, count: Int, badge_count: Int, page: Size, page_count: Size }

const page_size = 24

pub fn Board.new(catalog: Catalog, filter: Filter, now: Moment) -> Board {
  words = filter.search.words().list().map(word => text_search.fold(word))
  var found = List<Listing>()
  for row in catalog.items.all().reversed() {
    if row.value().retired is not none { continue }
    listing = Listing(catalog, row.key(), row.value(), now)
    if listing.matches(filter.category, words) { found.push(listing) }
  }

  // The sort is stable, so of two that tie, the newer comes first.
  found.sort_by(listing => sort_key(listing, filter.order))
  page_count = max(1, found.size.ceil_div(page_size))
  page = filter.page.clamp(1, page_count)
  shown = found[(page - 1) * page_size..min(page * page_size, found.size)]
  Board {
    cards: shown.map(listing => Card(catalog, listing, now)),
    count: found.size,
    badge_count: found.count(listing => listing.badge() > 0),
    page,
    page_count,
  }
}

fn sort_key(listing: Listing, order: Order) -> Int {
  match order {
    :discount => -listing.badge()
    :ending => listing.sale?.closes.micros() else Int.max_value()
    :cheapest => listing.price
    :dearest => -listing.price
    :newest => -listing.id
  }
}
