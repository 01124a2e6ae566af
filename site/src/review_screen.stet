// The campaign manager's desk: every offer that sellers have submitted.
import widgets/tabs
import ../../share/wib
import ../../src/offer { Phase }
import ../../src/offer_views { ShownOffer }
import ../../src/review
import ./decision_panel { DecisionPanel }
import ./layout { Layout }
import ./offers_table { OffersTable }

table Pile | label: Str            | when_empty: Str {
  waiting  | "To review"           | "Nothing is waiting for you."
  upcoming | "Upcoming"            | "No approved offer is waiting to open."
  running  | "Running"             | "No offer is running."
  other    | "Closed or sent back" | "No offer has closed or been sent back."
}

table pile_for(phase: Phase) -> Pile {
  :waiting   => :waiting
  :scheduled => :upcoming
  :running   => :running
  else       => :other
}

fn in_pile(offers: [ShownOffer], pile: Pile) -> List<ShownOffer> {
  offers.filter(offer => pile_for(offer.proposal.phase) == pile)
}

view ReviewScreen(
  edit show: Pile = :waiting,
  edit campaign: Int? = none,
  edit shop: Text = "",
) at "/review" in Layout {
  live desk = await Server.review.list()
  live offers = @desk.offers.filter(offer => {
    (@campaign is none or offer.campaign?.id == @campaign)
      and (@shop.is_empty() or offer.listing.shop == @shop)
  })

  <title>"Review offers"</title>
  <hgroup>
    <h1>"Review offers"</h1>
    <p>"Until an offer opens, only its seller and the managers can see it."</p>
  </hgroup>
  <Narrowing offers={@desk.offers} campaign={edit @campaign} shop={edit @shop}/>
  <tabs.Tabs
    id="piles"
    aria-label="Offers"
    items={Pile.all}
    selected={@show}
    on.select={@show = value}
  >
    view label(pile) { "{pile.label} ({in_pile(@offers, pile).size})" }
  </tabs.Tabs>
  <tabs.Panel id="piles">
    if @show is :waiting | :upcoming {
      <DecisionPanel
        key={(@show, @campaign, @shop)}
        offers={in_pile(@offers, @show)}
        details={@desk.details}
        empty={@show.when_empty}
      />
    } else {
      <OffersTable
        key={@show}
        offers={in_pile(@offers, @show)}
        empty={@show.when_empty}
        shows_shop={true}
        order={if @show is :other { "-opens" } else { "opens" }}
      />
    }
  </tabs.Panel>
}

// The choices are those that have an offer on the desk. One that's chosen stays, even with none.
view Narrowing(offers: List<ShownOffer>, edit campaign: Int?, edit shop: Text) {
  live campaigns =
    Map.of(offers.filter_map(offer => offer.campaign), shown => (shown.id, shown.campaign))
  live shops = Set.of(offers.map(offer => offer.listing.shop) + [@shop])
    .keys()
    .filter(name => not name.is_empty())
    .sorted_by(name => name.lower_ascii())

  <div class="narrowing">
    <label>
      "Campaign"
      <select value={edit @campaign}>
        <option value="">"All offers"</option>
        for id in @campaigns.keys().sorted().reversed() {
          entered = @campaigns.get(id) else continue
          <option value={id}>"{entered.name} ({wib.date(entered.opens)})"</option>
        }
        if @campaign is some(id) and not @campaigns.has(id) {
          <option value={id}>"A campaign with no entries"</option>
        }
      </select>
    </label>
    <label>
      "Shop"
      <select value={edit @shop}>
        <option value="">"All shops"</option>
        for name in @shops { <option value={name}>{name}</option> }
      </select>
    </label>
  </div>
}
