// Who may see and do what. Queries and mutations get their rows from these functions, and don't
// test the user themselves.
import calls
import server/backend { User }
import ./roles { Role }
import ./state { State }

pub type Standing = shopper | seller | manager

// A shop outweighs a role, so that nobody ever sells and reviews offers too.
pub fn standing(db: State, user_id: Str, rank: Int) -> Standing {
  claim (result is :seller) == db.catalog.shops.has(user_id)
  claim if result is :manager { rank >= Role.manager.rank() }

  if db.catalog.shops.has(user_id) { return :seller }
  if rank >= Role.manager.rank() { :manager } else { :shopper }
}

pub fn check_may_open_shop(db: State, user: User) {
  match standing(db, user.id, user.role) {
    :shopper => {}
    :seller => fail calls.invalid("You already have a shop.")
    :manager =>
      fail calls.forbidden("Managers see every seller's offers, so they can't open a shop.")
  }
}
