// How an offer is linked to and described, wherever it's shown.
import ../../share/history { Sale }
import ../../share/rupiah
import ../../src/offer { OfferKey, Phase }
import ../../src/offer_views { Proposal, ShownOffer }
import ../../src/review { Submission }
import ./price_tag { Badge }

pub fn key_of(proposal: Proposal) -> OfferKey { (proposal.item_id, proposal.number) }

// For a row of a table, or a form.
pub fn offer_id(key: OfferKey) -> Text { "{key.0}/{key.1}" }

pub fn offer_address(key: OfferKey) -> Href { "/offers/{key.0}/{key.1}" }

pub fn editor_address(key: OfferKey) -> Href { "/offers/{key.0}/{key.1}/edit" }

pub fn submission_of(proposal: Proposal) -> Submission {
  Submission { offer_key: key_of(proposal), terms: proposal.terms, phase: proposal.phase }
}

// An offer may have opened later than was planned.
pub fn opening_time(offer: ShownOffer) -> Moment {
  if offer.proposal.phase is :running | :ended {
    offer.sale.opened
  } else {
    offer.proposal.terms.opens
  }
}

pub view PhaseLabel(phase: Phase) { <span class="status {tone(phase)}">{phase.label}</span> }

table tone(phase: Phase) -> Literal {
  :waiting                      => "warning"
  :sent_back or :missed         => "danger"
  :scheduled                    => "primary"
  :running                      => "success"
  :draft or :ended or :canceled => "muted"
}

// ## Flags

// Both figures, if the offer's badge has grown since it was approved.
pub fn growth(offer: ShownOffer) -> Text? {
  "{try offer.outgrown_badge}% approved, {offer.sale.badge()}% forecast"
}

// Both figures, if an entry's forecast is under its campaign's least discount.
pub fn shortfall(offer: ShownOffer) -> Text? {
  "{offer.sale.badge()}% forecast, {try offer.missed_discount}% needed"
}

pub fn flags_of(offer: ShownOffer) -> List<Text> {
  if sale_of(offer) is none { return [] }
  var flags = offer.findings.map(finding => Text(finding.title()))
  if growth(offer) is some(figures) { flags.insert(0, "Badge grew: {figures}") }
  if shortfall(offer) is some(figures) { flags.insert(0, "Under the least discount: {figures}") }
  flags
}

pub view Flags(flags: List<Text>) {
  <span class="flags">
    for flag in flags { <span class="badge warning">{flag}</span> }
  </span>
}

// ## In a table of offers

// It's none for an offer that will never open, which has no badge and no flags.
pub fn sale_of(offer: ShownOffer) -> Sale? {
  if offer.proposal.phase is :missed | :canceled { none } else { offer.sale }
}

pub fn badge_of(offer: ShownOffer) -> Int { sale_of(offer)?.badge() else 0 }

// A row's flags say "Short history" in place of "New listing".
pub view BadgeCell(sale: Sale?) {
  if sale is some(shown) and shown.badge() > 0 {
    <Badge sale={shown} is_new_listing={false}/>
  } else {
    "None"
  }
}

// What a row says, for the search. Every table has an offer's price, badge, flags and status, and
// `others` are what this one adds.
pub fn search_words(offer: ShownOffer, others: List<Text>) -> Text {
  badge = badge_of(offer)
  usual: List<Text> = [
    rupiah.text(offer.proposal.terms.price),
    if badge > 0 { "{badge}% off" } else { "None" },
    flags_of(offer).join(" "),
    offer.proposal.phase.label,
  ]

  (others + usual).join(" ")
}
