// The part of the saved data that anyone may see.
import unicode
import server/store

pub type ShopName = Text
  where not it.is_blank() and it.char_count() <= 40, "Enter a shop name of up to 40 characters."

pub type City = Text
  where not it.is_blank() and it.char_count() <= 40, "Enter a city of up to 40 characters."

pub data Shop { name: ShopName, city: City }

pub data ShopIndexes { name: store.Index<Text> }

pub ShopIndexes is store.Indexes<Text, Shop> {
  fn add_keys(edit self, _seller_id: Text, shop: Shop) {
    @name.add_unique(unicode.name_key(shop.name))
  }
}

pub data Catalog {
  // By the seller's account id.
  shops: store.Table<Text, Shop, store.InMemory, ShopIndexes> = store.Table(),
}

pub Catalog is store.Tables

pub fn Catalog.has_shop_named(self, name: Str) -> Bool {
  @shops.find(it => it.name, unicode.name_key(name)) is not none
}
