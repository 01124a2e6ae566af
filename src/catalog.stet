// The part of the saved data that anyone may see.
import calls
import error
import server/store
import ../share/campaign { Campaign, Stage }
import ../share/goods { Kind }
import ../share/history { Entry, Sale }
import ../share/rupiah { Rupiah }
import ./names { reading_of }

part catalog_prices

pub type ShopName = Text
  where not it.is_blank() and it.char_count() <= 40, "Enter a shop name of up to 40 characters."

pub type City = Text
  where not it.is_blank() and it.char_count() <= 40, "Enter a city of up to 40 characters."

pub data Shop { name: ShopName, city: City }

pub data ShopIndexes { name: store.Index<Text> }

pub ShopIndexes is store.Indexes<Text, Shop> {
  fn add_keys(edit self, _seller_id: Text, shop: Shop) {
    // A rule keeps new names unique. A unique index would stop the server from starting if two
    // older shops' names read the same.
    @name.add(reading_of(shop.name))
  }
}

pub type ItemName = Text
  where not it.is_blank() and it.char_count() <= 80, "Enter a name of up to 80 characters."

pub type Description = Text where it.char_count() <= 600, "Keep the description to 600 characters."

// `retired` is when it was taken off the board, which is for good. `details_changed` is when its
// kind or description last changed, unless that was before such changes were dated.
pub data Item {
  seller_id: Text,
  name: ItemName,
  kind: Kind,
  description: Description = "",
  retired: Moment? = none,
  details_changed: Moment? = none,
}

pub data ItemIndexes { seller: store.Index<Text>, name: store.Index<(Text, Text)> }

pub ItemIndexes is store.Indexes<Int, Item> {
  fn add_keys(edit self, _id: Int, item: Item) {
    @seller.add(item.seller_id)
    @name.add((item.seller_id, reading_of(item.name)))
  }
}

pub data Catalog {
  // By the seller's account id.
  shops: store.Table<Text, Shop, store.InMemory, ShopIndexes> = store.Table(),
  // Items are numbered from 1. An id from `tx.new_id()` has a counter, whose gaps could give away
  // hidden changes.
  items: store.Table<Int, Item, store.InMemory, ItemIndexes> = store.Table(),
  // By the item's id, and the entry's place in its history.
  prices: store.Table<(Int, Int), Entry> = store.Table(),
  // Numbered from 1, as items are.
  campaigns: store.Table<Int, Campaign> = store.Table(),
}

pub Catalog is store.Tables

// ## Shops and items

pub fn Catalog.count_shops_named(self, name: Str) -> Int {
  @shops.count_by(it => it.name, reading_of(name))
}

pub fn Catalog.items_named(self, seller_id: Str, name: Str) -> List<Item> {
  @items.all_with_key(it => it.name, (seller_id, reading_of(name))).values()
}

pub fn Catalog.item(self, id: Int) -> Item {
  @items.get(id) else fail calls.not_found("There's no such item.")
}

pub fn Catalog.item_on_board(self, id: Int) -> Item {
  if @is_retired(id) {
    fail calls.not_found("That item has been taken off the board.")
  }

  @item(id)
}

pub fn Catalog.is_retired(self, id: Int) -> Bool { @items.get(id)?.retired is not none }

// ## Campaigns

pub fn Catalog.campaign(self, id: Int) -> Campaign {
  @campaigns.get(id) else fail calls.not_found("There's no such campaign.")
}

// This leaves out those that have ended or been called off.
pub fn Catalog.count_campaigns_named(self, name: Str, now: Moment) -> Int {
  @campaigns.all().values().count(other => {
    other.stage(now).is_announced and reading_of(other.name) == reading_of(name)
  })
}

// Its stage by the clock, except that it's running if any item's history ends with one of its
// sales. That happens before its opening time if the clock has been set back.
pub fn Catalog.stage_of(self, id: Int, saved: Campaign, now: Moment) -> Stage {
  by_clock = saved.stage(now)
  if by_clock is not (:taking_entries | :coming) { return by_clock }
  has_latest_sale = @items.all().keys().any(item_id => @latest(item_id).sale?.campaign_id == id)
  if has_latest_sale { :running } else { by_clock }
}
