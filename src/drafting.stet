// What a seller does to an offer before it opens.
import calls { Edit, Seen }
import server/backend { Now, Tx, User }
import server/private_rows { Private }
import ../share/forecast { Terms }
import ../share/rupiah
import ../share/typed_terms { TypedTerms }
import ../share/wib
import ./access
import ./offer { Offer, most_waiting, phase_of }
import ./offer_views { Proposal, to_decide }
import ./schedule
import ./state { State }

// Returns the new offer's number.
export mutation add(
  user: User,
  edit db: State,
  edit tx: Tx,
  item_id: Int,
  typed: TypedTerms,
) -> Int {
  _ = access.own_item(db, user, item_id)
  check_terms(db, item_id, typed.terms(), tx.now)
  number = db.offers.count_under(item_id) + 1
  db.offers.insert((item_id, number), Private(user.id, Offer { terms: typed.terms() }))
  number
}

export query terms_to_revise(
  user: User,
  db: State,
  now: Now,
  item_id: Int,
  number: Int,
) -> TypedTerms {
  TypedTerms(access.offer_to(:revise, db, user, (item_id, number), now).terms)
}

// New terms make the offer a draft again, since an approval is only for the terms that were seen.
export mutation revise(
  user: User,
  edit db: State,
  edit tx: Tx,
  item_id: Int,
  number: Int,
  change: Edit<TypedTerms>,
) -> TypedTerms {
  offer = access.offer_to(:revise, db, user, (item_id, number), tx.now)
  typed = change.over(TypedTerms(offer.terms))
  if typed.terms() != offer.terms {
    revised = Offer { terms: typed.terms(), campaign_id: offer.campaign_id }
    check_terms(db, item_id, revised.terms, tx.now)
    check_qualifies(db, user, item_id, revised, tx.now)
    db.replace_offer((item_id, number), revised)
  }

  typed
}

export mutation submit(user: User, edit db: State, edit tx: Tx, seen: Seen<Proposal>) {
  (key, offer) = (seen.value.key(), to_decide(db, user, seen, :submit, tx.now))
  check_submission(db, user, key.0, offer, count_waiting(db, user, tx.now), tx.now)
  db.replace_offer(key, Offer { ..offer, status: :submitted })
}

export mutation cancel(user: User, edit db: State, edit tx: Tx, seen: Seen<Proposal>) {
  offer = to_decide(db, user, seen, :cancel, tx.now)
  db.replace_offer(seen.value.key(), Offer { ..offer, status: :canceled })
}

// `waiting` is how many offers the shop has awaiting review.
pub fn check_submission(
  db: State,
  user: User,
  item_id: Int,
  offer: Offer,
  waiting: Int,
  now: Moment,
) {
  check_terms(db, item_id, offer.terms, now)
  check_qualifies(db, user, item_id, offer, now)
  check_time_is_free(db, user, item_id, offer.terms)
  if waiting >= most_waiting {
    fail calls.invalid(
      "A shop can have up to {most_waiting} offers awaiting review. Submit this one once a manager has decided on some, or cancel one."
    )
  }
}

fn check_terms(db: State, item_id: Int, terms: Terms, now: Moment) {
  regular = db.catalog.latest(item_id).regular
  if terms.price >= regular {
    fail calls.invalid(
      "The offer has to be below the regular price, {rupiah.text(regular)}.",
      field: "price",
    )
  }

  schedule.check(:offer, terms.opens, terms.closes, now)
}

// What a campaign asks of its entries.
fn check_qualifies(db: State, user: User, item_id: Int, offer: Offer, now: Moment) {
  campaign = db.catalog.campaign(offer.campaign_id else return)
  if offer.terms != campaign.terms_at(offer.terms.price) {
    fail calls.invalid("An entry has its campaign's times, so only its price can be changed.")
  }

  if campaign.has_as_new(db.catalog.listed_at(item_id)) {
    fail calls.invalid(
      "The item would be a new listing, since it won't have been listed for 30 days when the campaign opens."
    )
  }

  visible = access.offers_on(db, user, item_id)
  badge = offer_views.expected_sale(db.catalog, item_id, visible, offer.terms, now).badge()
  if badge < campaign.least_discount {
    fail calls.invalid(
      "Its forecast badge is {badge}%, and the campaign needs {campaign.least_discount}%.",
      field: "price",
    )
  }
}

fn check_time_is_free(db: State, user: User, item_id: Int, terms: Terms) {
  for (_, other) in access.offers_on(db, user, item_id) {
    if other.is_in_the_way_of(db.catalog, terms) {
      fail calls.invalid(
        "That overlaps this item's offer from {wib.date_time(other.terms.opens)}. Change the times of one, or cancel it."
      )
    }
  }
}

pub fn count_waiting(db: State, user: User, now: Moment) -> Int {
  access.own_item_ids(db, user).sum(id => {
    access.offers_on(db, user, id)
      .count(((key, offer)) => phase_of(db.catalog, key, offer, now) is :waiting)
  })
}
