// Proofs that a hidden offer makes no difference to what an outsider is told. Nothing calls these.
// Each makes a reply, changes the hidden offers, and makes the reply again.
import server/backend { Now, User }
import server/private_rows { Private }
import ./board { Filter }
import ./market
import ./offer { Offer, OfferKey }
import ./state { State }

// A refusal could give a secret away too, so it's compared as a reply is.
type Outcome<T, E> = replied(T) | refused(E)

fn outcome<T, E>(ask: fn() -> T fails E) -> Outcome<T, E> {
  :replied(ask() catch failure { return :refused(failure) })
}

// Adding or changing any offer leaves the board as it was, with every search, order and page.
pub fn no_offer_moves_the_board(
  edit db: State,
  user: User?,
  now: Now,
  filter: Filter,
  key: OfferKey,
  secret: Private<Offer>,
) -> ProofOnly<Bool> fails nothing {
  claim result

  before = outcome(() => market.browse(user, db, now, filter))
  db.offers.put(key, secret)
  after = outcome(() => market.browse(user, db, now, filter))
  proof_only(identical(before, after))
}

pub fn no_offer_shows_on_an_items_page(
  edit db: State,
  user: User?,
  now: Now,
  item_id: Int,
  key: OfferKey,
  secret: Private<Offer>,
) -> ProofOnly<Bool> fails nothing {
  claim result

  before = outcome(() => market.item(user, db, now, item_id))
  db.offers.put(key, secret)
  after = outcome(() => market.item(user, db, now, item_id))
  proof_only(identical(before, after))
}
