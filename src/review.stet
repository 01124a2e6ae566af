// A campaign manager's decisions on offers.
import calls { Seen }
import server/backend { Now, Tx, User }
import ../share/forecast { Terms }
import ../share/rupiah { percent_off }
import ./access
import ./catalog { Catalog }
import ./listings { Details, details_of }
import ./offer { Offer, OfferKey, Phase, Reason, phase_of }
import ./offer_views { Proposal, ShownOffer, to_decide }
import ./rules/saved_rows
import ./state { State }

// `details` has those of each item with an offer to decide on, by its id.
pub data Desk { offers: List<ShownOffer>, details: Map<Int, Details> }

export query list(user: User, db: State, now: Now) -> Desk {
  access.check_is_manager(db, user)
  Desk(db.catalog, offer_views.list(user, db, now))
}

fn Desk.new(catalog: Catalog, take offers: List<ShownOffer>) -> Desk {
  var details = Map<Int, Details>()
  for offer in offers {
    id = offer.proposal.item_id
    if offer.proposal.phase is :waiting | :scheduled and not details.has(id) {
      details[id] = details_of(catalog.item(id))
    }
  }

  Desk { offers, details }
}

// All that a manager approves. The details aren't in the Proposal, since a list has one of those
// for each offer.
pub data Approval { proposal: Proposal, details: Details }

// If its opening time has passed, the offer opens straight away, and isn't backdated. This also
// approves the new badge of an offer that has outgrown its approval.
export mutation approve(user: User, edit db: State, edit tx: Tx, seen: Seen<Approval>) {
  claim if succeeds { is_saved_as_seen(db, seen.value) } else { identical(db, old db) }

  proposal = seen.value.proposal
  offer = to_decide(db, user, Seen.of(proposal), :approve, tx.now)
  seen.check_unchanged(Approval {
    proposal,
    details: details_of(db.catalog.item(proposal.item_id)),
  })

  approved_badge = percent_off(proposal.lowest_before, proposal.terms.price)
  db.replace_offer(proposal.key(), Offer { ..offer, status: :approved, approved_badge })
}

spec fn is_saved_as_seen(db: State, seen: Approval) -> Bool {
  Approval { proposal, details } = seen
  offer = saved_rows.inside(db.offers.row((proposal.item_id, proposal.number))) else return false
  item = db.catalog.items.row(proposal.item_id) else return false
  offer.status is :approved
    and offer.terms == proposal.terms
    and offer.approved_badge == percent_off(proposal.lowest_before, proposal.terms.price)
    and (offer.approved_badge else 0) >= (offer.campaign(db.catalog)?.least_discount else 0)
    and item.kind == details.kind
    and item.description == details.description
}

// All that sending an offer back depends on. It has no prices, or a seller could hold that off by
// changing them.
pub data Submission { offer_key: OfferKey, terms: Terms, phase: Phase }

// This also takes back an approval, until the offer opens.
export mutation send_back(
  user: User,
  edit db: State,
  edit tx: Tx,
  seen: Seen<Submission>,
  reason: Reason,
) {
  claim if fails { identical(db, old db) }

  key = seen.value.offer_key
  offer = access.offer_to(:send_back, db, user, key, tx.now)
  seen.check_unchanged(Submission {
    offer_key: key,
    terms: offer.terms,
    phase: phase_of(db.catalog, key, offer, tx.now),
  })

  db.replace_offer(key, Offer { ..offer, status: :sent_back(reason), approved_badge: none })
}

// ## Deciding many at once
// Each of these takes what the screen showed of each offer when it was ticked. It makes the single
// decision on each, earliest opening first, and returns those that were refused.

pub data RefusedOffer { offer_key: OfferKey, reason: Text }

export mutation approve_many(
  user: User,
  edit db: State,
  edit tx: Tx,
  ticked: List<Approval>,
) -> List<RefusedOffer> {
  claim approves_only(ticked, old db, db)

  access.check_is_manager(db, user)
  var refused = List<RefusedOffer>()
  for approval in ticked.sorted_by(it => (it.proposal.terms.opens, it.proposal.key())) {
    invariant approves_only(ticked, old db, db) and keeps_sales_and_campaigns(old db, db)

    approve(user, edit db, edit tx, Seen.of(approval)) catch calls.CallError(refusal) {
      reason = if is_stale(refusal) {
        what_changed(db, user, approval.proposal, tx.now)
      } else {
        refusal.message
      }

      refused.push(RefusedOffer { offer_key: approval.proposal.key(), reason })
    }
  }

  refused
}

spec fn approves_only(ticked: [Approval], before: State, after: State) -> Bool {
  identical(after, State { ..before, offers: after.offers }) and every key: OfferKey {
    identical(after.offers.row(key), before.offers.row(key)) or any seen in ticked {
      (seen.proposal.item_id, seen.proposal.number) == key and is_saved_as_seen(after, seen)
    }
  }
}

export mutation send_back_many(
  user: User,
  edit db: State,
  edit tx: Tx,
  ticked: List<Submission>,
  reason: Reason,
) -> List<RefusedOffer> {
  claim sends_back_only(ticked, reason, old db, db)

  access.check_is_manager(db, user)
  var refused = List<RefusedOffer>()
  for submission in ticked.sorted_by(it => (it.terms.opens, it.offer_key)) {
    invariant sends_back_only(ticked, reason, old db, db) and keeps_sales_and_campaigns(old db, db)

    send_back(user, edit db, edit tx, Seen.of(submission), reason) catch calls.CallError(refusal) {
      refused.push(RefusedOffer {
        offer_key: submission.offer_key,
        reason: if is_stale(refusal) { new_terms } else { refusal.message },
      })
    }
  }

  refused
}

spec fn sends_back_only(ticked: [Submission], reason: Reason, before: State, after: State) -> Bool {
  identical(after, State { ..before, offers: after.offers }) and every key: OfferKey {
    identical(after.offers.row(key), before.offers.row(key))
      or (saved_rows.inside(after.offers.row(key)) is some(offer)
        and offer.status == :sent_back(reason)
        and any seen in ticked { seen.offer_key == key and seen.terms == offer.terms })
  }
}

// Why the rows stay valid: no decision touches an offer's owner, its sale, its terms or its
// campaign.
spec fn keeps_sales_and_campaigns(before: State, after: State) -> Bool {
  every key: OfferKey {
    after.offers.row(key)?.owner == before.offers.row(key)?.owner
      and saved_rows.sale_in(after.offers.row(key)) == saved_rows.sale_in(before.offers.row(key))
      and saved_rows.inside(after.offers.row(key))?.terms
        == saved_rows.inside(before.offers.row(key))?.terms
      and saved_rows.inside(after.offers.row(key))?.campaign_id
        == saved_rows.inside(before.offers.row(key))?.campaign_id
  }
}

fn is_stale(refusal: calls.CallError) -> Bool { refusal.code == "changed_elsewhere" }

const new_terms = "Its terms or its status changed after it was ticked."

fn what_changed(db: State, user: User, seen: Proposal, now: Moment) -> Text {
  offer = access.readable(db, user, seen.key()) else panic("only a visible offer is compared")
  current = offer_views.as_it_stands(db, user, seen.key(), offer, now)
  (badge, seen_badge) = (current.sale.badge(), percent_off(seen.lowest_before, seen.terms.price))
  if (current.proposal.terms, current.proposal.phase) != (seen.terms, seen.phase) {
    new_terms
  } else if badge != seen_badge {
    "Its forecast badge is now {badge}%, and was {seen_badge}% when it was ticked."
  } else if current.proposal != seen {
    "The item's regular price or its 30-day low changed after it was ticked."
  } else {
    "The item's kind or description changed after it was ticked."
  }
}
