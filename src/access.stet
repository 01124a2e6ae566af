// Who may see and do what. Queries and mutations get their rows from these functions, and don't
// test the user themselves.
import calls
import server/backend { Staff, Tx, User }
import server/members { Member, Members }
import server/private_rows
import ./catalog { Catalog, Item }
import ./offer { Flags, Offer, OfferKey, Phase, is_canceled, phase_of }
import ./roles { Role }
import ./rules/saved_rows
import ./state { State, Watch }

pub type Standing = shopper | seller | manager

// A shop outweighs a role, so that nobody ever sells and reviews offers too.
pub fn standing(db: State, user: User) -> Standing {
  claim (result is :seller) == db.catalog.shops.has(user.id)
  claim if result is :manager { user.role >= Role.manager.rank() }

  if db.catalog.shops.has(user.id) { return :seller }
  if user.role >= Role.manager.rank() { :manager } else { :shopper }
}

pub fn check_may_open_shop(db: State, tx: Tx, user: User) {
  if db.catalog.shops.has(user.id) { fail calls.invalid("You already have a shop.") }

  // `user.role` won't do, since they may have been promoted while their request was arriving.
  if (tx.members.get(user.id)?.role else 0) >= Role.manager.rank() {
    fail calls.forbidden("Managers see every seller's offers, so they can't open a shop.")
  }
}

pub fn check_is_manager(db: State, user: User) {
  if standing(db, user) is not :manager {
    fail calls.forbidden("Only a campaign manager can do that.")
  }
}

// ## Accounts

pub fn accounts(db: State, staff: Staff, everyone: Members) -> List<Member> {
  claim succeeds == (db.catalog.shops.row(staff.id) is none)

  check_has_no_shop(db, staff)
  everyone.list().items
}

pub fn power_over_accounts(db: State, staff: Staff) -> members.Permission {
  claim succeeds == (db.catalog.shops.row(staff.id) is none)

  check_has_no_shop(db, staff)
  members.as_staff(staff)
}

fn check_has_no_shop(db: State, staff: Staff) {
  if db.catalog.shops.has(staff.id) { fail calls.forbidden("A seller can't manage accounts.") }
}

// ## Items

pub fn check_may_list(db: State, user: User) {
  if not db.catalog.shops.has(user.id) {
    fail calls.forbidden("Open a shop before you list an item.")
  }
}

pub fn check_may_enter(db: State, user: User) {
  if not db.catalog.shops.has(user.id) {
    fail calls.forbidden("Only a seller can enter a campaign.")
  }
}

pub fn own_item_ids(db: State, user: User) -> List<Int> {
  db.catalog.items.all_with_key(it => it.seller, user.id).keys()
}

pub fn may_manage(user: User, item: Item) -> Bool { item.seller_id == user.id }

pub fn may_retire(db: State, user: User, item: Item) -> Bool {
  may_manage(user, item) or standing(db, user) is :manager
}

// An item that the user sells, and that's still on the board.
pub fn own_item(db: State, user: User, id: Int) -> Item {
  item = db.catalog.item_on_board(id)
  if not may_manage(user, item) { fail calls.forbidden("That isn't your item.") }
  item
}

pub fn item_to_retire(db: State, user: User, id: Int) -> Item {
  item = db.catalog.item_on_board(id)
  if not may_retire(db, user, item) { fail calls.forbidden("That isn't your item.") }
  item
}

// ## Watchlists

pub fn watch_key(user: User, item_id: Int) -> (Text, Int) { (user.id, item_id) }

// Whether these are all of the user's watches and no others, in the order of their items' ids.
pub spec fn are_own_watches(db: State, user: User, found: [(Int, Watch)]) -> Bool {
  opaque
  (every i in 1..found.size { found[i - 1].0 < found[i].0 })
    and (every (id, watch) in found { identical(db.watches.row((user.id, id)), some(watch)) })
    and every id: Int {
      db.watches.row((user.id, id)) is none or any row in found { row.0 == id }
    }
}

// Each comes with its item's id.
pub fn own_watches(db: State, user: User) -> List<(Int, Watch)> {
  claim are_own_watches(db, user, result)

  db.watches.all().under(user.id).to_list().map(((key, watch)) => (key.1, watch))
}

// ## Offers

// All that the user may know of the offer with this key.
pub spec fn known_offer(db: State, user: User, key: OfferKey) -> Offer? {
  opaque
  saved = try saved_rows.inside(db.offers.row(key))
  is_owner = db.offers.row(key)?.owner == user.id
  is_manager = user.role >= Role.manager.rank() and db.catalog.shops.row(user.id) is none
  is_on_board = db.catalog.items.row(key.0)?.retired is none
  is_called_off =
    saved.campaign_id is some(id) and db.catalog.campaigns.row(id)?.is_called_off == true
  is_for_managers = match saved.status {
    :draft | :canceled => false
    :opened(_) => true
    else => is_on_board and not is_called_off
  }

  if is_owner or (is_manager and is_for_managers) { saved } else { none }
}

// Returns the offer if the user may see it.
pub fn readable(db: State, user: User, key: OfferKey) -> Offer? {
  claim if result is some(found) and db.offers.row(key)?.owner != user.id {
    user.role >= Role.manager.rank() and not db.catalog.shops.has(user.id) and every now: Moment {
      phase_of(db.catalog, key, found, now) is not (:draft | :canceled)
    }
  }

  stored = try db.offers.get(key)
  inside = try stored.read(private_rows.read_as(stored.owner))
  if stored.owner == user.id { return inside }
  is_private = inside.status is :draft or is_canceled(db.catalog, key, inside)
  if standing(db, user) is :manager and not is_private { inside } else { none }
}

// A hidden offer gets the same answer as one that doesn't exist.
pub fn offer(db: State, user: User, key: OfferKey) -> Offer {
  claim if succeeds {
    identical(known_offer(db, user, key), some(result))
  } else {
    known_offer(db, user, key) is none
  }

  readable(db, user, key)
    else fail calls.not_found("There's no such offer, or its seller has withdrawn it.")
}

// Those of one item's offers that a user may see.
pub type ItemOffers = List<(OfferKey, Offer)>

// Whether these are all of those and no others, in order.
pub spec fn are_offers_on(db: State, user: User, item_id: Int, found: [(OfferKey, Offer)]) -> Bool {
  opaque
  (every i in 1..found.size { found[i - 1].0.1 < found[i].0.1 })
    and (every (key, saved) in found {
      key.0 == item_id and identical(known_offer(db, user, key), some(saved))
    })
    and every key: OfferKey {
      key.0 != item_id or known_offer(db, user, key) is none or any row in found { row.0 == key }
    }
}

pub fn offers_on(db: State, user: User, item_id: Int) -> ItemOffers {
  claim are_offers_on(db, user, item_id, result)

  rows = db.offers.all().under(item_id).to_list()
  var found = ItemOffers()
  for done, (key, _) in rows {
    invariant every row in found { done > 0 and row.0.1 <= rows[done - 1].0.1 }
    invariant every i in 1..found.size { found[i - 1].0.1 < found[i].0.1 }
    invariant every row in found {
      row.0.0 == item_id and identical(known_offer(db, user, row.0), some(row.1))
    }

    invariant every i in 0..done {
      known_offer(db, user, rows[i].0) is none or any row in found { row.0 == rows[i].0 }
    }

    if readable(db, user, key) is some(saved) { found.push((key, saved)) }
  }

  found
}

pub fn offers_on_each(db: State, user: User, item_ids: [Int]) -> List<ItemOffers> {
  claim result.size == item_ids.size
  claim every i in 0..result.size { are_offers_on(db, user, item_ids[i], result[i]) }

  item_ids.map(id => offers_on(db, user, id))
}

// The items on which the user may see offers.
pub fn overseen_item_ids(db: State, user: User) -> List<Int> {
  match standing(db, user) {
    :manager => db.catalog.items.all().keys()
    else => own_item_ids(db, user)
  }
}

// ## Steps on an offer
// The page's buttons and the mutations both go by `refusal_of`, and then `refusal_for_flags`. The
// second is apart because it takes a forecast, which reads the item's whole history.

pub type Action = revise | submit | cancel | approve | send_back | end

// Who may do each thing to an offer that they can see.
table is_for(action: Action, who: Standing) -> Bool {
  :revise or :submit or :cancel or :end | :seller  => true
  :approve or :send_back or :end        | :manager => true
  _                                     | _        => false
}

table suits(action: Action, phase: Phase) -> Bool {
  :revise or :cancel     | :draft or :waiting or :sent_back or :scheduled or :missed => true
  :approve or :send_back | :waiting or :scheduled => true
  :end                   | :running               => true
  :submit                | :draft or :sent_back   => true
  _                      | _                      => false
}

// Someone who can see an offer, and how that offer stands.
pub data Situation { who: Standing, phase: Phase, is_past_deadline: Bool }

pub fn Situation.new(
  who: Standing,
  catalog: Catalog,
  key: OfferKey,
  found: Offer,
  now: Moment,
) -> Situation {
  Situation {
    who,
    phase: phase_of(catalog, key, found, now),
    is_past_deadline: found.is_past_deadline(catalog, now),
  }
}

type Refusal =
  | only_for_seller
  | only_for_manager
  | wrong_phase(Phase)
  | past_deadline
  | falls_short(badge: Int, needed: Int)
  | already_approved

fn refusal_of(action: Action, situation: Situation) -> Refusal? {
  if not is_for(action, situation.who) {
    return if is_for(action, :seller) { :only_for_seller } else { :only_for_manager }
  }

  if not suits(action, situation.phase) { return :wrong_phase(situation.phase) }
  if action is :revise | :submit and situation.is_past_deadline { return :past_deadline }
  none
}

// Flags only matter to an approval. An offer is approved a second time only for a larger badge.
fn refusal_for_flags(action: Action, phase: Phase, flags: Flags) -> Refusal? {
  if action is not :approve { return none }
  if flags.missed_discount is some(needed) { return :falls_short(flags.badge, needed) }
  if phase is :scheduled and flags.outgrown_badge is none { return :already_approved }
  none
}

fn Refusal.error(self) -> calls.CallError {
  match self {
    :only_for_seller => calls.forbidden("Only the offer's seller can do that.")
    :only_for_manager => calls.forbidden("Only a campaign manager can do that.")
    :wrong_phase(phase) =>
      calls.invalid("That can't be done now, since the offer's status is “{phase.label}”.")
    :past_deadline => calls.invalid(
      "The campaign's deadline has passed, so this entry can't be changed or submitted."
    )
    :falls_short(badge, needed) =>
      calls.invalid("Its forecast badge is {badge}%, and the campaign needs {needed}%.")
    :already_approved => calls.invalid("That offer is already approved.")
  }
}

// The page draws a button for each of these.
pub fn allowed_actions(situation: Situation, flags: Flags) -> List<Action> {
  Action.all.filter(action => {
    refusal_of(action, situation) is none
      and refusal_for_flags(action, situation.phase, flags) is none
  })
}

// Whether this is the saved offer, which has to be running to be ended, and otherwise unopened.
pub spec fn is_ready_to(
  action: Action,
  db: State,
  key: OfferKey,
  found: Offer,
  now: Moment,
) -> Bool {
  identical(saved_rows.inside(db.offers.row(key)), some(found))
    and if found.status is :opened(sale) {
      action is :end and now < sale.closes
    } else {
      action is not :end
    }
}

pub spec fn has_right_to(action: Action, db: State, user: User, key: OfferKey) -> Bool {
  is_owner = db.offers.row(key)?.owner == user.id
  is_manager = user.role >= Role.manager.rank() and db.catalog.shops.row(user.id) is none
  match action {
    :revise | :submit | :cancel => is_owner
    :approve | :send_back => is_manager
    :end => is_owner or is_manager
  }
}

// Returns the offer if the user may do that to it now. An approval needs `check_flags_allow` too.
pub fn offer_to(action: Action, db: State, user: User, key: OfferKey, now: Moment) -> Offer {
  claim if succeeds { is_ready_to(action, db, key, result, now) }
  claim if succeeds { has_right_to(action, db, user, key) }
  claim if succeeds { suits(action, phase_of(db.catalog, key, result, now)) }
  claim if succeeds and action is :revise | :submit { not result.is_past_deadline(db.catalog, now) }

  found = offer(db, user, key)
  situation = Situation(standing(db, user), db.catalog, key, found, now)
  if refusal_of(action, situation) is some(refusal) { fail refusal.error() }
  found
}

pub fn check_flags_allow(action: Action, phase: Phase, flags: Flags) {
  if refusal_for_flags(action, phase, flags) is some(refusal) { fail refusal.error() }
}
