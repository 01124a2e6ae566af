// A campaign manager's decisions on offers.
import calls { Seen }
import server/backend { Now, Tx, User }
import ../share/forecast { Terms }
import ../share/rupiah { percent_off }
import ./access
import ./listings { Details, details_of }
import ./offer { Offer, OfferKey, Phase, Reason }
import ./offer_views { Proposal, ShownOffer, to_decide }
import ./row_rules
import ./state { State }

export query list(user: User, db: State, now: Now) -> List<ShownOffer> {
  access.check_is_manager(db, user)
  offer_views.list(user, db, now)
}

// All that a manager approves. The details aren't in the Proposal, since a list has one of those
// for each offer.
pub data Approval { proposal: Proposal, details: Details }

// If its opening time has passed, the offer opens straight away, and isn't backdated. This also
// approves the new badge of an offer that has outgrown its approval.
export mutation approve(user: User, edit db: State, edit tx: Tx, seen: Seen<Approval>) {
  claim if succeeds { is_saved_as_seen(db, seen.value) }

  proposal = seen.value.proposal
  offer = to_decide(db, user, Seen.of(proposal), :approve, tx.now)
  seen.check_unchanged(Approval {
    proposal,
    details: details_of(db.catalog.item(proposal.item_id)),
  })

  approved_badge = percent_off(proposal.lowest_before, proposal.terms.price)
  db.replace_offer(proposal.key(), Offer { ..offer, status: :approved, approved_badge })
}

spec fn is_saved_as_seen(db: State, seen: Approval) -> Bool {
  Approval { proposal, details } = seen
  offer = row_rules.inside(db.offers.row((proposal.item_id, proposal.number))) else return false
  item = db.catalog.items.row(proposal.item_id) else return false
  offer.status is :approved
    and offer.terms == proposal.terms
    and offer.approved_badge == percent_off(proposal.lowest_before, proposal.terms.price)
    and item.kind == details.kind
    and item.description == details.description
}

// All that sending an offer back depends on. It has no prices, or a seller could hold that off by
// changing them.
pub data Submission { offer_key: OfferKey, terms: Terms, phase: Phase }

// This also takes back an approval, until the offer opens.
export mutation send_back(
  user: User,
  edit db: State,
  edit tx: Tx,
  seen: Seen<Submission>,
  reason: Reason,
) {
  key = seen.value.offer_key
  offer = access.offer_to(:send_back, db, user, key, tx.now)
  seen.check_unchanged(Submission {
    offer_key: key,
    terms: offer.terms,
    phase: offer.phase(tx.now),
  })

  db.replace_offer(key, Offer { ..offer, status: :sent_back(reason), approved_badge: none })
}
