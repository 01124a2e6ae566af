// Searching, sorting and paging the sale board. This is given only the Catalog, so nothing that's
// hidden can affect it.
import text_search
import ../share/goods { Category, Kind }
import ../share/history { Entry, Sale, lowest }
import ../share/wib
import ./catalog { Catalog, Item }

pub type Order = discount | ending | cheapest | dearest | newest

pub type SearchText = Text where it.size <= 400, "Search for something shorter."

// With a `campaign_id`, it finds just that campaign's running entries.
pub data Filter {
  search: SearchText = "",
  category: Category? = none,
  order: Order = :discount,
  page: Int = 1,
  campaign_id: Int? = none,
}

// An item as shoppers see it now. `price` is what they'd pay. `is_new_listing` and `campaign_name`
// are about its sale, so they're false and none if there isn't one.
pub data Listing {
  key id: Int,
  name: Text,
  kind: Kind,
  shop: Text,
  city: Text,
  price: Int,
  sale: Sale?,
  is_new_listing: Bool,
  campaign_name: Text?,
}

// Whether this has the price and the sale that its item's last entry gives for that moment. A badge
// is worked out from the sale alone, and marked if that opened within thirty days of the first
// entry.
pub spec fn Listing.is_true_to(self, catalog: Catalog, now: Moment) -> Bool {
  opaque
  last = catalog.last_entry(@id) else return false
  if last.sale is some(sale) and now < sale.closes {
    first = catalog.prices.row((@id, 0)) else return false
    @sale == sale
      and @price == sale.price
      and @is_new_listing == (sale.opened - first.at < 30 * 24h)
      and if sale.campaign_id is some(id) {
        @campaign_name == catalog.campaigns.row(id)?.name
      } else {
        @campaign_name is none
      }
  } else {
    @sale is none and @price == last.regular and not @is_new_listing and @campaign_name is none
  }
}

// So what's on the screen is what the history will say was shown, and later badges count it. That
// leaves out a clock that has been set back to before the last entry.
pub proof fn the_history_has_what_is_listed(
  catalog: Catalog,
  listing: Listing,
  entries: [Entry],
  now: Moment,
) {
  require catalog.is_in_order() and catalog.is_history_of(listing.id, entries)
  require listing.is_true_to(catalog, now) and every entry in entries { entry.at <= now }
  claim history.was_shown(entries, listing.price, now)
  claim listing.sale == entries.last()?.sale_at(now)

  // With no gaps, the entry that `latest` finds by counting is the history's last.
  prove entries.last() == catalog.last_entry(listing.id) by {
    prove entries.get(entries.size - 1) == catalog.prices.row((listing.id, entries.size - 1))
  }
}

pub fn Listing.new(catalog: Catalog, id: Int, item: Item, now: Moment) -> Listing {
  claim result.id == id and result.is_true_to(catalog, now)

  shop = catalog.shops.get(item.seller_id) else panic("listing an item takes a shop")
  latest = catalog.latest(id)
  sale = latest.sale_at(now)
  Listing {
    id,
    name: item.name,
    kind: item.kind,
    shop: shop.name,
    city: shop.city,
    price: latest.price_at(now),
    sale,
    is_new_listing: sale is some(running) and running.is_on_new_listing(catalog.listed_at(id)),
    campaign_name: if sale?.campaign_id is some(entered) {
      catalog.campaigns.get(entered)?.name
    } else {
      none
    },
  }
}

fn Listing.badge(self) -> Int { @sale?.badge() else 0 }

// The `words` have been folded, so that case and accents don't matter.
fn Listing.matches(self, category: Category?, words: [Text]) -> Bool {
  if category is some(wanted) and @kind.category != wanted { return false }
  if words.is_empty() { return true }
  text = text_search.fold("{@name} {@kind.label} {@shop} {@city}")
  words.all(word => text.contains(word))
}

// `trend` has the lowest price of each of the last thirty days, and then the current one.
pub data Card { listing: Listing, trend: List<Int> }

pub fn Card.new(catalog: Catalog, listing: Listing, now: Moment) -> Card {
  claim identical(result.listing, listing)

  lows = daily_lows(catalog.history_of(listing.id), catalog.present(listing.id, now))
  Card { listing, trend: lows + [listing.price] }
}

fn daily_lows(entries: [Entry], now: Moment) -> List<Int> {
  var lows = List<Int>()
  for days_ago in reverse 0..30 {
    end = wib.next_midnight(now) - 24h * days_ago
    if lowest(entries, end - 24h, end) is some(low) { lows.push(low.price) }
  }

  lows
}

// The counts are of all that match the filter, on any page.
pub data Board { cards: List<Card>, count: Int, badge_count: Int, page: Size, page_count: Size }

const page_size = 24

pub fn Board.new(catalog: Catalog, filter: Filter, now: Moment) -> Board {
  claim every card in result.cards { card.listing.is_true_to(catalog, now) }
  claim every card in result.cards {
    filter.campaign_id is none or card.listing.sale?.campaign_id == filter.campaign_id
  }

  words = filter.search.words().list().map(word => text_search.fold(word))
  var found = List<Listing>()
  for row in catalog.items.all().reversed() {
    invariant every listing in found { listing.is_true_to(catalog, now) }
    invariant every listing in found {
      filter.campaign_id is none or listing.sale?.campaign_id == filter.campaign_id
    }

    if row.value().retired is not none { continue }
    listing = Listing(catalog, row.key(), row.value(), now)
    if filter.campaign_id is not none and listing.sale?.campaign_id != filter.campaign_id {
      continue
    }

    if listing.matches(filter.category, words) { found.push(listing) }
  }

  // The sort is stable, so of two that tie, the newer comes first.
  found.sort_by(listing => sort_key(listing, filter.order))
  page_count = max(1, found.size.ceil_div(page_size))
  page = filter.page.clamp(1, page_count)
  shown = found[(page - 1) * page_size..min(page * page_size, found.size)]
  Board {
    cards: shown.map(listing => Card(catalog, listing, now)),
    count: found.size,
    badge_count: found.count(listing => listing.badge() > 0),
    page,
    page_count,
  }
}

fn sort_key(listing: Listing, order: Order) -> Int {
  match order {
    // A badge is under 100, so this puts all others ahead of those on new listings.
    :discount if listing.badge() > 0 and not listing.is_new_listing => -100 - listing.badge()
    :discount => -listing.badge()
    :ending => listing.sale?.closes.micros() else Int.max_value()
    :cheapest => listing.price
    :dearest => -listing.price
    :newest => -listing.id
  }
}
