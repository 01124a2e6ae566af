// A campaign manager's decisions on offers.
import calls { Seen }
import server/backend { Now, Tx, User }
import ../share/rupiah { percent_off }
import ./access
import ./offer { Offer, Reason }
import ./offer_views { Proposal, ShownOffer, to_decide }
import ./row_rules
import ./state { State }

export query list(user: User, db: State, now: Now) -> List<ShownOffer> {
  access.check_is_manager(db, user)
  offer_views.list(user, db, now)
}

// If its opening time has passed, the offer opens straight away, and isn't backdated. This also
// approves the new badge of an offer that has outgrown its approval.
export mutation approve(user: User, edit db: State, edit tx: Tx, seen: Seen<Proposal>) {
  claim if succeeds {
    row_rules.inside(db.offers.row(seen.value.key())) is some(saved)
      and saved.terms == seen.value.terms
      and saved.approved_badge == percent_off(seen.value.lowest_before, seen.value.terms.price)
  }

  offer = to_decide(db, user, seen, :approve, tx.now)
  approved_badge = percent_off(seen.value.lowest_before, offer.terms.price)
  db.replace_offer(seen.value.key(), Offer { ..offer, status: :approved, approved_badge })
}

// This also takes back an approval, until the offer opens.
export mutation send_back(
  user: User,
  edit db: State,
  edit tx: Tx,
  seen: Seen<Proposal>,
  reason: Reason,
) {
  offer = to_decide(db, user, seen, :send_back, tx.now)
  sent_back = Offer { ..offer, status: :sent_back(reason), approved_badge: none }
  db.replace_offer(seen.value.key(), sent_back)
}
