// Everyone tries every step on an offer in each phase. The proofs say what's never allowed, and a
// server that refused everything would pass those, so this also says what has to be accepted.
import calls { Edit, Seen }
import server/scenarios { TestClient }
import ../share/goods { Kind }
import ../share/typed_terms { TypedTerms }
import ./access { Action }
import ./drafting
import ./listings { Details }
import ./offer_views { Proposal }
import ./review
import ./sales
import ./scenes {
  approval_of, change_details, drafted, joined, list_item, march, offer_for, play, seen_by, seller,
  signed_in, submission_of, submit_offer, terms, wait_past,
}

fn offer_that_is(phase: Phase, owner: TestClient, manager: TestClient) -> Proposal {
  key = drafted(owner, list_item(owner, "Rice", 100_000), terms(80_000, 2, 3))
  if phase is not :draft { submit_offer(owner, key) }
  seen = seen_by(owner, key)
  match phase {
    :sent_back => manager.send(Server.review.send_back(submission_of(seen.value), "No."))
    :canceled => owner.send(Server.drafting.cancel(seen))
    :scheduled | :running | :ended => manager.send(Server.review.approve(approval_of(seen.value)))
    :draft | :waiting | :missed => {}
  }

  if phase is :running { wait_past(march(2)) }
  if phase is :ended | :missed { wait_past(march(3)) }
  offer_for(owner, key).proposal
}

// Returns the refusal, if there is one.
fn refusal_of(action: Action, client: TestClient, proposal: Proposal) -> calls.CallError? {
  (seen, change) = (Seen.of(proposal), Edit.of(TypedTerms(proposal.terms), terms(70_000, 5, 8)))
  {
    match action {
      :revise => _ = client.send(Server.drafting.revise(proposal.item_id, proposal.number, change))
      :submit => client.send(Server.drafting.submit(seen))
      :cancel => client.send(Server.drafting.cancel(seen))
      :approve => client.send(Server.review.approve(approval_of(seen.value)))
      :send_back => client.send(Server.review.send_back(submission_of(seen.value), "No."))
      :end => client.send(Server.sales.end(seen))
    }
  } catch refusal {
    return refusal
  }

  none
}

type Insider = seller | manager

// The phase that each step leads to, from NOTES.md. Any other step is refused.
table leads_to(action: Action, who: Insider, phase: Phase) -> Phase? {
  :revise    | :seller  | :draft or :waiting or :sent_back or :scheduled or :missed => :draft
  :cancel    | :seller  | :draft or :waiting or :sent_back or :scheduled or :missed => :canceled
  :submit    | :seller  | :draft or :sent_back   => :waiting
  :approve   | :manager | :waiting               => :scheduled
  :send_back | :manager | :waiting or :scheduled => :sent_back
  :end       | _        | :running               => :ended
  _          | _        | _                      => none
}

test "each step is taken by the right person, in the right phase, and by nobody else"
    with scenarios {
  set_time_limit(5m)
  (phase, action, who) = (each(Phase.all), each(Action.all), each(Insider.all))
  play(() => {
    (sari, manager) = (seller("sari"), signed_in("admin"))
    proposal = offer_that_is(phase, sari, manager)
    expect proposal.phase == phase

    for outsider in [seller("budi"), joined("ani")] {
      if_missing = refusal_of(action, outsider, Proposal { ..proposal, number: 2 })
      expect if_missing?.kind == :not_found and refusal_of(action, outsider, proposal) == if_missing
    }

    expected = leads_to(action, who, phase)
    refusal = refusal_of(action, if who is :seller { sari } else { manager }, proposal)
    expect (refusal is none) == (expected is not none)

    // and not a broken rule
    expect refusal?.kind is none | some(:invalid | :forbidden | :not_found)
    expect offer_for(sari, proposal.key()).proposal.phase == (expected else phase)
  })
}

test "an item's details can change unless an offer is awaiting review, approved or running"
    with scenarios {
  phase = each(Phase.all)
  play(() => {
    sari = seller("sari")
    id = offer_that_is(phase, sari, signed_in("admin")).item_id
    change_details(sari, id, :staples, "")  // Saving the same ones again is no change.
    change_details(sari, list_item(sari, "Tea", 50_000), :coffee, "Loose leaf")
    for (kind, description) in [(Kind.toys, ""), (Kind.staples, "Empty sack only")] {
      if phase is :waiting | :scheduled | :running {
        expect change_details(sari, id, kind, description) fails e
          and e.message.contains("awaiting review, approved or running")
      } else {
        change_details(sari, id, kind, description)
        expect sari.send(Server.listings.one(id)).details == Details { kind, description }
      }
    }
  })
}
