// Opening a shop, which makes a member a seller.
import calls
import server/backend { Tx, User }
import ./access
import ./catalog { City, ShopName }
import ./names { check_is_legible, has_cyrillic_or_greek }
import ./state { State }

pub data Shop { name: ShopName, city: City }

export query mine(user: User, db: State) -> Shop? {
  saved = try db.catalog.shops.get(user.id)
  Shop { name: saved.name, city: saved.city }
}

export mutation open(user: User, edit db: State, edit tx: Tx, shop: Shop) {
  access.check_may_open_shop(db, tx, user)
  check_is_legible(shop.name, "name")
  check_is_legible(shop.city, "city")
  if has_cyrillic_or_greek(shop.name) {
    fail calls.invalid(
      "A shop's name can't have Cyrillic or Greek letters, since they can pass for another shop's Latin ones.",
      field: "name",
    )
  }

  if db.catalog.count_shops_named(shop.name) > 0 {
    fail calls.invalid("Another shop has that name.", field: "name")
  }

  db.catalog.shops.insert(user.id, catalog.Shop { name: shop.name, city: shop.city })
}
