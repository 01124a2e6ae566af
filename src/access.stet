// Who may see and do what. Queries and mutations get their rows from these functions, and don't
// test the user themselves.
import calls
import server/backend { User }
import ./catalog { Item }
import ./roles { Role }
import ./state { State }

pub type Standing = shopper | seller | manager

// A shop outweighs a role, so that nobody ever sells and reviews offers too.
pub fn standing(db: State, user_id: Str, rank: Int) -> Standing {
  claim (result is :seller) == db.catalog.shops.has(user_id)
  claim if result is :manager { rank >= Role.manager.rank() }

  if db.catalog.shops.has(user_id) { return :seller }
  if rank >= Role.manager.rank() { :manager } else { :shopper }
}

pub fn check_may_open_shop(db: State, user: User) {
  match standing(db, user.id, user.role) {
    :shopper => {}
    :seller => fail calls.invalid("You already have a shop.")
    :manager =>
      fail calls.forbidden("Managers see every seller's offers, so they can't open a shop.")
  }
}

// ## Items

pub fn check_may_list(db: State, user: User) {
  if not db.catalog.shops.has(user.id) {
    fail calls.forbidden("Open a shop before you list an item.")
  }
}

pub fn own_item_ids(db: State, user: User) -> List<Int> {
  db.catalog.items.all_with_key(it => it.seller, user.id).keys()
}

// An item that the user sells, and that's still on the board.
pub fn own_item(db: State, user: User, id: Int) -> Item {
  item = db.catalog.item(id)
  if item.seller_id != user.id { fail calls.forbidden("That isn't your item.") }
  check_on_board(item)
  item
}

fn check_on_board(item: Item) {
  if item.retired is not none {
    fail calls.invalid("That item has been taken off the board.")
  }
}
