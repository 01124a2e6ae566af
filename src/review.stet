// A campaign manager's decisions on offers.
import calls { Seen }
import server/backend { Now, Tx, User }
import ./access
import ./offer { Offer, Reason }
import ./offer_views { Proposal, ShownOffer, to_decide }
import ./state { State }

export query list(user: User, db: State, now: Now) -> List<ShownOffer> {
  access.check_is_manager(db, user)
  offer_views.list(user, db, now)
}

// If its opening time has passed, the offer opens straight away, and isn't backdated.
export mutation approve(user: User, edit db: State, edit tx: Tx, seen: Seen<Proposal>) {
  offer = to_decide(db, user, seen, :approve, tx.now)
  db.replace_offer(seen.value.key(), Offer { ..offer, status: :approved })
}

// This also takes back an approval, until the offer opens.
export mutation send_back(
  user: User,
  edit db: State,
  edit tx: Tx,
  seen: Seen<Proposal>,
  reason: Reason,
) {
  offer = to_decide(db, user, seen, :send_back, tx.now)
  db.replace_offer(seen.value.key(), Offer { ..offer, status: :sent_back(reason) })
}
