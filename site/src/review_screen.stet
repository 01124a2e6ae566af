// The campaign manager's desk: every offer that sellers have submitted.
import widgets/tabs
import ../../src/offer { Phase }
import ../../src/offer_views { ShownOffer }
import ../../src/review
import ./layout { Layout }
import ./offers_table { OffersTable }

table Pile | label: Str            | when_empty: Str {
  waiting  | "To review"           | "Nothing is waiting for you."
  upcoming | "Upcoming"            | "No approved offer is waiting to open."
  running  | "Running"             | "No offer is running."
  other    | "Closed or sent back" | "No offer has closed or been sent back."
}

table pile_for(phase: Phase) -> Pile {
  :waiting   => :waiting
  :scheduled => :upcoming
  :running   => :running
  else       => :other
}

fn in_pile(offers: [ShownOffer], pile: Pile) -> List<ShownOffer> {
  offers.filter(offer => pile_for(offer.proposal.phase) == pile)
}

view ReviewScreen(edit show: Pile = :waiting) at "/review" in Layout {
  live offers = await Server.review.list()

  <title>"Review offers"</title>
  <hgroup>
    <h1>"Review offers"</h1>
    <p>"Until an offer opens, only its seller and the managers can see it."</p>
  </hgroup>
  <tabs.Tabs
    id="piles"
    aria-label="Offers"
    items={Pile.all}
    selected={@show}
    on.select={@show = value}
  >
    view label(pile) { "{pile.label} ({in_pile(@offers, pile).size})" }
  </tabs.Tabs>
  <tabs.Panel id="piles">
    <OffersTable
      key={@show}
      offers={in_pile(@offers, @show)}
      empty={@show.when_empty}
      shows_shop={true}
      order={if @show is :other { "-opens" } else { "opens" }}
    />
  </tabs.Panel>
}
