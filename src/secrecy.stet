// Proofs that a hidden offer makes no difference to what an outsider is told. Nothing calls these.
// Each makes a reply, changes the hidden offers, and makes the reply again.
import calls { Edit, Seen }
import server/backend { Now, Tx, User }
import server/private_rows { Private }
import ../share/typed_terms { TypedTerms }
import ./board { Filter }
import ./drafting
import ./market
import ./offer { Offer, OfferKey, Reason }
import ./offer_views { Proposal }
import ./review
import ./state { State }

// A refusal could give a secret away too, so it's compared as a reply is.
type Outcome<T, E> = replied(T) | refused(E)

fn outcome<T, E>(ask: fn() -> T fails E) -> Outcome<T, E> {
  :replied(ask() catch failure { return :refused(failure) })
}

// All that can be done to an offer before it opens.
pub type Step =
  | draft(item_id: Int, typed: TypedTerms)
  | revise(key: OfferKey, change: Edit<TypedTerms>)
  | submit(seen: Seen<Proposal>)
  | cancel(seen: Seen<Proposal>)
  | approve(seen: Seen<Proposal>)
  | send_back(seen: Seen<Proposal>, reason: Reason)

fn take_step(user: User, edit db: State, edit tx: Tx, step: Step) {
  match step {
    :draft(item_id, typed) => _ = drafting.add(user, edit db, edit tx, item_id, typed)
    :revise(key, change) => _ = drafting.revise(user, edit db, edit tx, key.0, key.1, change)
    :submit(seen) => drafting.submit(user, edit db, edit tx, seen)
    :cancel(seen) => drafting.cancel(user, edit db, edit tx, seen)
    :approve(seen) => review.approve(user, edit db, edit tx, seen)
    :send_back(seen, reason) => review.send_back(user, edit db, edit tx, seen, reason)
  }
}

// This is why the proofs below need only change the table of offers.
pub fn a_step_changes_only_the_offers(
  user: User,
  edit db: State,
  edit tx: Tx,
  step: Step,
) -> ProofOnly<Bool> fails nothing {
  claim result

  _ = outcome(() => take_step(user, edit db, edit tx, step))
  proof_only(identical(db, State { ..old db, offers: db.offers }))
}

// Adding or changing any offer leaves the board as it was, with every search, order and page.
pub fn no_offer_moves_the_board(
  edit db: State,
  user: User?,
  now: Now,
  filter: Filter,
  key: OfferKey,
  secret: Private<Offer>,
) -> ProofOnly<Bool> fails nothing {
  claim result

  before = outcome(() => market.browse(user, db, now, filter))
  db.offers.put(key, secret)
  after = outcome(() => market.browse(user, db, now, filter))
  proof_only(identical(before, after))
}

pub fn no_offer_shows_on_an_items_page(
  edit db: State,
  user: User?,
  now: Now,
  item_id: Int,
  key: OfferKey,
  secret: Private<Offer>,
) -> ProofOnly<Bool> fails nothing {
  claim result

  before = outcome(() => market.item(user, db, now, item_id))
  db.offers.put(key, secret)
  after = outcome(() => market.item(user, db, now, item_id))
  proof_only(identical(before, after))
}
