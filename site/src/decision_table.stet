// The offers that a manager can decide on. Each has a box to tick, and all that an approval is for.
import fields
import extra/data_table { DataTable }
import ../../share/rupiah
import ../../share/wib
import ../../src/listings { Details }
import ../../src/offer { OfferKey }
import ../../src/offer_views { ShownOffer }
import ../../src/review { Approval }
import ./decision_batches { Tick, Ticks }
import ./offer_parts {
  BadgeCell, Flags, PhaseLabel, badge_of, flags_of, key_of, offer_address, offer_id, sale_of,
  search_words,
}

// `place` is the offer's in the list. `words` has what its cells say, for the search.
data Row {
  offer_key: OfferKey,
  place: Int,
  name: Text,
  shop: Text,
  opens: Moment,
  regular: Int,
  low: Int,
  price: Int,
  badge: Int,
  words: Text,
}

Row is fields.Fields

fn Row.new(place: Int, offer: ShownOffer, details: Details) -> Row {
  proposal = offer.proposal
  words = search_words(offer, [
    "{details.kind.label} {details.description}",
    offer.campaign?.campaign.name else "",
    "{wib.date_time(proposal.terms.opens)} to {wib.date_time(proposal.terms.closes)}",
    "{rupiah.text(proposal.regular)} {rupiah.text(proposal.lowest_before)}",
  ])

  Row {
    offer_key: key_of(proposal),
    place,
    name: offer.listing.name,
    shop: offer.listing.shop,
    opens: proposal.terms.opens,
    regular: proposal.regular,
    low: proposal.lowest_before,
    price: proposal.terms.price,
    badge: badge_of(offer),
    words,
  }
}

// `footer` is given how many of the ticked offers aren't among those that are listed.
pub view DecisionTable(
  offers: List<ShownOffer>,
  details: Map<Int, Details>,
  empty: Str,
  edit ticks: Ticks,
  footer: view(Int),
) {
  live columns = [
    data_table.column("name", "Item", cell_class: "wrap", also_shows: ["words"]),
    data_table.column("shop", "Shop", cell_class: "wrap"),
    data_table.column("opens", "Runs"),
    data_table.column("regular", "Regular"),
    data_table.column("low", "30-day low"),
    data_table.column("price", "Offer price"),
    data_table.column("badge", "Badge"),
    data_table.column("flags", "Status and flags", cell_class: "wrap", has_data: false),
  ]
  live rows = List.filled_by(offers.size, i => Row(i, offers[i], details_for(details, offers[i])))
  live table =
    data_table.table(@rows, row => offer_id(row.offer_key), @columns, default_sort: "opens")
  live unlisted = @ticks.size - @table.matching_rows().count(row => @ticks.has(row.offer_key))

  fn tick(row: Row) {
    offer = offers[row.place]
    seen = Approval { proposal: offer.proposal, details: details_for(details, offer) }
    @ticks[row.offer_key] = Tick { name: "{row.name} ({row.shop})", seen }
  }

  fn tick_matching(with_flags: Bool) {
    @ticks = Map()
    for row in @table.matching_rows() {
      if with_flags or flags_of(offers[row.place]).is_empty() { tick(row) }
    }
  }

  if not offers.is_empty() {
    <div class="row">
      <button class="small" on.click={tick_matching(true)}>"Tick all that match"</button>
      <button class="small" on.click={tick_matching(false)}>"Tick all with no flag"</button>
      <button class="small ghost" on.click={@ticks = Map()}>"Untick all"</button>
    </div>
  }
  <DataTable table={@table} label="Offers" empty={empty}>
    view cell(row, field) {
      offer = offers.get(row.place) else return
      if field == "name" {
        <div class="tick">
          <input
            type="checkbox"
            aria-label="Tick {row.name}, offer {offer.proposal.number} from {row.shop}"
            checked={@ticks.has(row.offer_key)}
            on.change={if checked { tick(row) } else { _ = @ticks.swap_remove(row.offer_key) }}
          />
          <Goods offer={offer} details={details_for(details, offer)}/>
        </div>
      } else {
        <Cell offer={offer} field={field}/>
      }
    }
  </DataTable>
  footer(@unlisted)
}

fn details_for(details: Map<Int, Details>, offer: ShownOffer) -> Details {
  details.get(offer.proposal.item_id) else panic("the desk has them for each offer to decide on")
}

view Goods(offer: ShownOffer, details: Details) {
  <div class="lines goods">
    <a href={offer_address(key_of(offer.proposal))}>{offer.listing.name}</a>
    " " <small class="muted">{details.kind.label}</small>
    " " <small>{details.description}</small>
  </div>
}

view Cell(offer: ShownOffer, field: Str) {
  live terms = offer.proposal.terms

  match field {
    "shop" => <div class="lines">
      <span>{offer.listing.shop}</span>
      if offer.campaign is some(entered) {
        " " <small class="muted">{entered.campaign.name}</small>
      }
    </div>
    "opens" => <div class="lines">
      <span>{wib.date_time(@terms.opens)}</span>
      " " <small class="muted">"to {wib.date_time(@terms.closes)}"</small>
    </div>
    "regular" => "{rupiah.text(offer.proposal.regular)}"
    "low" => "{rupiah.text(offer.proposal.lowest_before)}"
    "price" => "{rupiah.text(@terms.price)}"
    "badge" => <BadgeCell sale={sale_of(offer)}/>
    else => <div class="lines">
      <PhaseLabel phase={offer.proposal.phase}/>
      " " <Flags flags={flags_of(offer)}/>
    </div>
  }
}
