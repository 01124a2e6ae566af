// Proofs that a hidden offer or a watchlist makes no difference to what an outsider is told.
// Nothing calls these. Most make a reply twice, from data that differs only in its secrets.
import calls { Edit, Seen }
import server/backend { Now, Tx, User }
import server/private_rows { Private }
import ../share/typed_terms { TypedTerms }
import ./access { known_offer }
import ./account
import ./board { Filter }
import ./campaigns
import ./drafting
import ./entering { TickedItem }
import ./listings
import ./market
import ./offer { Offer, OfferKey, Reason }
import ./offer_views { Proposal }
import ./review { Approval, Submission }
import ./sales
import ./shops
import ./state { State, Watch }
import ./undoing
import ./watchlist

// A refusal could give a secret away too, so it's compared as a reply is.
type Outcome<T, E> = replied(T) | refused(E)

fn outcome<T, E>(ask: fn() -> T fails E) -> Outcome<T, E> {
  :replied(ask() catch failure { return :refused(failure) })
}

// All that anyone can do to an offer.
pub type Step =
  | draft(item_id: Int, typed: TypedTerms)
  | revise(key: OfferKey, change: Edit<TypedTerms>)
  | submit(seen: Seen<Proposal>)
  | cancel(seen: Seen<Proposal>)
  | approve(seen: Seen<Approval>)
  | send_back(seen: Seen<Submission>, reason: Reason)
  | end(seen: Seen<Proposal>)
  | enter(campaign_id: Int, item: TickedItem, waiting: Int)  // one of the items that were ticked
  | approve_many(ticked: List<Approval>)
  | send_back_many(ticked: List<Submission>, reason: Reason)

fn take_step(user: User, edit db: State, edit tx: Tx, step: Step) {
  match step {
    :draft(item_id, typed) => _ = drafting.add(user, edit db, edit tx, item_id, typed)
    :revise(key, change) => _ = drafting.revise(user, edit db, edit tx, key.0, key.1, change)
    :submit(seen) => drafting.submit(user, edit db, edit tx, seen)
    :cancel(seen) => drafting.cancel(user, edit db, edit tx, seen)
    :approve(seen) => review.approve(user, edit db, edit tx, seen)
    :send_back(seen, reason) => review.send_back(user, edit db, edit tx, seen, reason)
    :end(seen) => sales.end(user, edit db, edit tx, seen)
    :enter(id, item, waiting) => entering.enter_one(user, edit db, id, item, waiting, tx.now)
    :approve_many(ticked) => _ = review.approve_many(user, edit db, edit tx, ticked)
    :send_back_many(ticked, reason) =>
      _ = review.send_back_many(user, edit db, edit tx, ticked, reason)
  }
}

// This is why the proofs below need only change the table of offers.
pub fn a_step_changes_only_the_offers(
  user: User,
  edit db: State,
  edit tx: Tx,
  step: Step,
) -> ProofOnly<Bool> fails nothing {
  claim result

  if step is :end(_) { return proof_only(true) }  // That offer has opened, so it's no secret.
  _ = outcome(() => take_step(user, edit db, edit tx, step))
  proof_only(identical(db, State { ..old db, offers: db.offers }))
}

// Adding or changing any offer leaves the board as it was, with every search, order and page.
pub fn no_offer_moves_the_board(
  edit db: State,
  user: User?,
  now: Now,
  filter: Filter,
  key: OfferKey,
  secret: Private<Offer>,
) -> ProofOnly<Bool> fails nothing {
  claim result

  before = outcome(() => market.browse(user, db, now, filter))
  db.offers.put(key, secret)
  after = outcome(() => market.browse(user, db, now, filter))
  proof_only(identical(before, after))
}

pub fn no_offer_shows_on_an_items_page(
  edit db: State,
  user: User?,
  now: Now,
  item_id: Int,
  key: OfferKey,
  secret: Private<Offer>,
) -> ProofOnly<Bool> fails nothing {
  claim result

  before = outcome(() => market.item(user, db, now, item_id))
  db.offers.put(key, secret)
  after = outcome(() => market.item(user, db, now, item_id))
  proof_only(identical(before, after))
}

// ## Signed-in users

// Whether the two differ only in offers that are hidden from the user, and in others' watchlists.
pub spec fn look_alike(one: State, other: State, user: User) -> Bool {
  identical(other, State { ..one, offers: other.offers, watches: other.watches })
    and (every key: OfferKey {
      identical(known_offer(one, user, key), known_offer(other, user, key))
    })
    and every id: Int {
      identical(one.watches.row((user.id, id)), other.watches.row((user.id, id)))
    }
}

// A shopper or a rival can't see a change to anyone else's offer, whatever its status or terms.
pub fn others_offers_are_hidden(
  edit db: State,
  user: User,
  key: OfferKey,
  secret: Private<Offer>,
) -> ProofOnly<Bool> fails nothing {
  claim result

  is_outsider = user.role == 0 or db.catalog.shops.has(user.id)
  if not is_outsider or secret.owner == user.id or db.offers.get(key)?.owner == user.id {
    return proof_only(true)
  }

  db.offers.put(key, secret)
  proof_only(look_alike(old db, db, user))
}

inline fn agree<T, E>(one: State, other: State, ask: fn(State) -> T fails E) -> ProofOnly<Bool> {
  first = outcome(() => ask(one))
  second = outcome(() => ask(other))
  proof_only(identical(first, second))
}

// Every query that's handed the State. Add a case for each new one.
pub type Question =
  | board(filter: Filter)
  | item(id: Int)
  | announced
  | campaign(id: Int)
  | all_campaigns
  | rights(id: Int)
  | own_items
  | own_item(id: Int)
  | undo(id: Int)
  | shop
  | profile
  | name
  | watchlist
  | is_watching(id: Int)
  | candidates(campaign_id: Int)
  | offers
  | review_desk
  | offers_on(id: Int)
  | offer(id: Int, number: Int)
  | terms(id: Int, number: Int)

pub fn no_answer_tells_a_secret(
  one: State,
  other: State,
  user: User,
  is_signed_in: Bool,
  now: Now,
  question: Question,
) -> ProofOnly<Bool> fails nothing {
  proved require look_alike(one, other, user)
  claim result

  anyone: User? = if is_signed_in { user } else { none }
  match question {
    :board(filter) => agree(one, other, db => market.browse(anyone, db, now, filter))
    :item(id) => agree(one, other, db => market.item(anyone, db, now, id))
    :announced => agree(one, other, db => market.announced(anyone, db, now))
    :campaign(id) => agree(one, other, db => market.one_campaign(anyone, db, now, id))
    :all_campaigns => agree(one, other, db => campaigns.list(user, db, now))
    :rights(id) => agree(one, other, db => listings.rights(anyone, db, id))
    :own_items => agree(one, other, db => listings.list(user, db, now))
    :own_item(id) => agree(one, other, db => listings.one(user, db, now, id))
    :undo(id) => agree(one, other, db => undoing.offered(user, db, now, id))
    :shop => agree(one, other, db => shops.mine(user, db))
    :profile => agree(one, other, db => account.profile(anyone, db))
    :name => agree(one, other, db => account.my_name(user, db))
    :is_watching(id) => agree(one, other, db => watchlist.has(anyone, db, id))
    :terms(id, number) =>
      agree(one, other, db => drafting.terms_to_revise(user, db, now, id, number))
    :watchlist => {
      find_same_watches(one, other, user)
      agree(one, other, db => watchlist.list(user, db, now))
    }
    :candidates(id) => {
      find_same_offers_on_each(one, other, user, access.own_item_ids(one, user))
      agree(one, other, db => entering.candidates(user, db, now, id))
    }
    :offers => {
      find_same_offers_on_each(one, other, user, access.overseen_item_ids(one, user))
      agree(one, other, db => offer_views.list(user, db, now))
    }
    :review_desk => {
      find_same_offers_on_each(one, other, user, access.overseen_item_ids(one, user))
      agree(one, other, db => review.list(user, db, now))
    }
    :offers_on(id) => {
      find_same_offers(one, other, user, id)
      agree(one, other, db => offer_views.on_item(user, db, now, id))
    }
    :offer(id, number) => {
      find_same_offers(one, other, user, id)
      agree(one, other, db => offer_views.one(user, db, now, id, number))
    }
  }
}

// Whether the step is on an offer that the user can't see, or would make one on another's item.
// Deciding many at once is prying for anyone but a manager.
pub spec fn is_prying(db: State, user: User, step: Step) -> Bool {
  match step {
    :draft(item_id, _) => db.catalog.items.row(item_id)?.seller_id != user.id
    :enter(_, item, _) => db.catalog.items.row(item.item_id)?.seller_id != user.id
    :approve_many(_) | :send_back_many(_, _) =>
      user.role == 0 or db.catalog.shops.row(user.id) is not none
    :revise(key, _) => known_offer(db, user, key) is none
    :approve(seen) =>
      known_offer(db, user, (seen.value.proposal.item_id, seen.value.proposal.number)) is none
    :send_back(seen, _) => known_offer(db, user, seen.value.offer_key) is none
    :submit(seen) | :cancel(seen) | :end(seen) =>
      known_offer(db, user, (seen.value.item_id, seen.value.number)) is none
  }
}

// Whatever an outsider guesses, they get the same refusal with the offer as without it.
pub fn no_refusal_tells_a_secret(
  edit one: State,
  edit other: State,
  user: User,
  edit tx: Tx,
  step: Step,
) -> ProofOnly<Bool> fails nothing {
  proved require look_alike(one, other, user) and is_prying(one, user, step)
  claim result

  first = outcome(() => take_step(user, edit one, edit tx, step))
  second = outcome(() => take_step(user, edit other, edit tx, step))

  // The search is too long unless these are taken one at a time.
  prove if step is :enter(_, _, _) { first is :refused(_) and identical(first, second) }
  prove if step is :approve_many(_) { first is :refused(_) and identical(first, second) }
  prove if step is :send_back_many(_, _) { first is :refused(_) and identical(first, second) }
  proof_only(first is :refused(_) and identical(first, second))
}

// ## Why a walk finds the same rows in both

inline fn find_same_watches(one: State, other: State, user: User) {
  proved require look_alike(one, other, user)

  (a, b) = (access.own_watches(one, user), access.own_watches(other, user))
  proof same_watches(one, other, user, a, b)
}

inline fn find_same_offers(one: State, other: State, user: User, id: Int) {
  proved require look_alike(one, other, user)

  (a, b) = (access.offers_on(one, user, id), access.offers_on(other, user, id))
  proof same_offers(one, other, user, id, a, b)
}

inline fn find_same_offers_on_each(one: State, other: State, user: User, ids: [Int]) {
  proved require look_alike(one, other, user)

  (a, b) = (access.offers_on_each(one, user, ids), access.offers_on_each(other, user, ids))
  prove every i in 0..ids.size { identical(a[i], b[i]) } by {
    same_offers(one, other, user, ids[i], a[i], b[i])
  }
}

proof fn same_watches(one: State, other: State, user: User, a: [(Int, Watch)], b: [(Int, Watch)]) {
  require look_alike(one, other, user)
  require access.are_own_watches(one, user, a) and access.are_own_watches(other, user, b)
  claim identical(a, b)

  same_members_sorted(a, b, (x, y) => x.0 < y.0)
}

proof fn same_offers(
  one: State,
  other: State,
  user: User,
  id: Int,
  a: [(OfferKey, Offer)],
  b: [(OfferKey, Offer)],
) {
  require look_alike(one, other, user)
  require access.are_offers_on(one, user, id, a) and access.are_offers_on(other, user, id, b)
  claim identical(a, b)

  same_members_sorted(a, b, (x, y) => x.0.1 < y.0.1)
}
