// Sending a manager's decision on the ticked offers, a batch at a time.
import ../../src/offer { OfferKey, Reason }
import ../../src/review { Approval }
import ./batch_report { Refused, Report }
import ./offer_parts { key_of, offer_address, submission_of }

// An offer as the screen showed it when it was ticked.
pub data Tick { name: Text, seen: Approval }

pub fn Tick.key(self) -> OfferKey { key_of(@seen.proposal) }

pub type Ticks = Map<OfferKey, Tick>

pub type Decision = approve | send_back(reason: Reason)

// So many offers with the longest descriptions still fit in one request.
pub const batch_size = 250

// The server judges a batch in this order, so the batches have to follow it too.
pub fn earliest_first(ticks: Ticks) -> List<Tick> {
  ticks.values().sorted_by(it => (it.seen.proposal.terms.opens, it.key()))
}

pub fn send(decision: Decision, batch: [Tick]) -> List<Refused> {
  refused = match decision {
    :approve => await Server.review.approve_many(batch.map(it => it.seen))
    :send_back(reason) =>
      await Server.review.send_back_many(batch.map(it => submission_of(it.seen.proposal)), reason)
  }

  refused.map(offer => {
    name = batch.first_where(it => it.key() == offer.offer_key)?.name
      else panic("only a ticked offer is refused")
    Refused { name, href: offer_address(offer.offer_key), reason: offer.reason }
  })
}

// `sent` is how many offers have been sent so far, including those that were refused.
pub fn report_on(decision: Decision, sent: Int, refused: List<Refused>) -> Report {
  verb = if decision is :approve { "approved" } else { "sent back" }
  Report {
    summary: "{(sent - refused.size).with_noun("offer", "offers")} {verb}.",
    heading: "{refused.size} not {verb}:",
    refused,
  }
}
