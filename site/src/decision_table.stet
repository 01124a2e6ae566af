// The offers that a manager can decide on, with all that an approval is for. They tick any number,
// and approve those or send them back.
import calls
import fields
import extra/data_table { DataTable }
import ../../share/rupiah
import ../../share/wib
import ../../src/listings { Details }
import ../../src/offer { Reason }
import ../../src/offer_views { ShownOffer }
import ../../src/review { Approval }
import ./batch_report { BatchReport, Refused, Report }
import ./offer_parts {
  BadgeCell, Flags, PhaseLabel, badge_of, flags_of, key_of, offer_address, offer_id, sale_of,
  search_words, submission_of,
}

// `place` is the offer's in the list. `words` has what its cells say, for the search.
data Row {
  id: Text,
  place: Int,
  name: Text,
  shop: Text,
  opens: Moment,
  regular: Int,
  low: Int,
  price: Int,
  badge: Int,
  words: Text,
}

Row is fields.Fields

fn Row.new(place: Int, offer: ShownOffer, details: Details) -> Row {
  proposal = offer.proposal
  words = search_words(offer, [
    "{details.kind.label} {details.description}",
    offer.campaign?.campaign.name else "",
    "{wib.date_time(proposal.terms.opens)} to {wib.date_time(proposal.terms.closes)}",
    "{rupiah.text(proposal.regular)} {rupiah.text(proposal.lowest_before)}",
  ])

  Row {
    id: offer_id(key_of(proposal)),
    place,
    name: offer.listing.name,
    shop: offer.listing.shop,
    opens: proposal.terms.opens,
    regular: proposal.regular,
    low: proposal.lowest_before,
    price: proposal.terms.price,
    badge: badge_of(offer),
    words,
  }
}

// An offer as the screen showed it when it was ticked.
data Tick { id: Text, name: Text, seen: Approval }

type Decision = approve | send_back(reason: Reason)

// So many offers with the longest descriptions still fit in one request.
const batch_size = 250

pub view DecisionTable(offers: List<ShownOffer>, details: Map<Int, Details>, empty: Str) {
  // The table's own selection would forget an offer that's withdrawn, which has to be reported.
  var ticks = Map<Text, Tick>()
  var report: Report? = none
  live columns = [
    data_table.column("name", "Item", cell_class: "wrap", also_shows: ["words"]),
    data_table.column("shop", "Shop", cell_class: "wrap"),
    data_table.column("opens", "Runs"),
    data_table.column("regular", "Regular"),
    data_table.column("low", "30-day low"),
    data_table.column("price", "Offer price"),
    data_table.column("badge", "Badge"),
    data_table.column("flags", "Status and flags", cell_class: "wrap", has_data: false),
  ]
  live rows = List.filled_by(offers.size, i => Row(i, offers[i], details_for(details, offers[i])))
  live table = data_table.table(@rows, row => row.id, @columns, default_sort: "opens")
  live unlisted = @ticks.size - @table.matching_rows().count(row => @ticks.has(row.id))

  fn tick(row: Row) {
    offer = offers[row.place]
    seen = Approval { proposal: offer.proposal, details: details_for(details, offer) }
    @ticks[row.id] = Tick { id: row.id, name: "{row.name} ({row.shop})", seen }
  }

  fn tick_matching(with_flags: Bool) {
    @ticks = Map()
    for row in @table.matching_rows() {
      if with_flags or flags_of(offers[row.place]).is_empty() { tick(row) }
    }
  }

  fn decide(decision: Decision) {
    if @ticks.is_empty() { fail calls.invalid("Tick the offers to decide on.") }
    in_order =
      @ticks.values().sorted_by(it => { (it.seen.proposal.terms.opens, key_of(it.seen.proposal)) })

    verb = if decision is :approve { "approved" } else { "sent back" }
    var sent = 0, refused = List<Refused>()
    for batch in in_order.chunks(batch_size) {
      refused += await send(decision, batch)
      sent += batch.size
      for it in batch { _ = @ticks.swap_remove(it.id) }
      @report = Report {
        summary: "{(sent - refused.size).with_noun("offer", "offers")} {verb}.",
        heading: "{refused.size} not {verb}:",
        refused,
      }
    }

    Window.scroll_to("report")
  }

  fn send_back(reason: Reason) { await decide(:send_back(reason)) }

  <div class="stack">
    if @report is some(latest) { <BatchReport report={latest}/> }
    if not offers.is_empty() {
      <div class="row">
        <button class="small" on.click={tick_matching(true)}>"Tick all that match"</button>
        <button class="small" on.click={tick_matching(false)}>"Tick all with no flag"</button>
        <button class="small ghost" on.click={@ticks = Map()}>"Untick all"</button>
      </div>
    }
    <DataTable table={@table} label="Offers" empty={empty}>
      view cell(row, field) {
        offer = offers.get(row.place) else return
        if field == "name" {
          <div class="tick">
            <input
              type="checkbox"
              aria-label="Tick {row.name}, offer {offer.proposal.number} from {row.shop}"
              checked={@ticks.has(row.id)}
              on.change={if checked { tick(row) } else { _ = @ticks.swap_remove(row.id) }}
            />
            <Goods offer={offer} details={details_for(details, offer)}/>
          </div>
        } else {
          <Cell offer={offer} field={field}/>
        }
      }
    </DataTable>
    if not @ticks.is_empty() {
      <div class="batch-bar">
        if @unlisted > 0 {
          <small class="muted">"That includes {@unlisted} no longer in this list."</small>
        }
        <button class="primary" on.click={await decide(:approve)}>"Approve {@ticks.size}"</button>
        <form on.submit={await send_back(form)}>
          <input
            name="reason"
            aria-label="Reason for sending them back"
            placeholder="Reason for sending back"
            autocomplete="off"
          />
          <button>"Send back {@ticks.size}"</button>
        </form>
      </div>
    }
  </div>
}

fn details_for(details: Map<Int, Details>, offer: ShownOffer) -> Details {
  details.get(offer.proposal.item_id) else panic("the desk has them for each offer to decide on")
}

fn send(decision: Decision, batch: [Tick]) -> List<Refused> {
  refused = match decision {
    :approve => await Server.review.approve_many(batch.map(it => it.seen))
    :send_back(reason) =>
      await Server.review.send_back_many(batch.map(it => submission_of(it.seen.proposal)), reason)
  }

  refused.map(offer => {
    name = batch.first_where(it => it.id == offer_id(offer.offer_key))?.name
      else panic("only a ticked offer is refused")
    Refused { name, href: offer_address(offer.offer_key), reason: offer.reason }
  })
}

view Goods(offer: ShownOffer, details: Details) {
  <div class="lines goods">
    <a href={offer_address(key_of(offer.proposal))}>{offer.listing.name}</a>
    " " <small class="muted">{details.kind.label}</small>
    " " <small>{details.description}</small>
  </div>
}

view Cell(offer: ShownOffer, field: Str) {
  live terms = offer.proposal.terms

  match field {
    "shop" => <div class="lines">
      <span>{offer.listing.shop}</span>
      if offer.campaign is some(entered) {
        " " <small class="muted">{entered.campaign.name}</small>
      }
    </div>
    "opens" => <div class="lines">
      <span>{wib.date_time(@terms.opens)}</span>
      " " <small class="muted">"to {wib.date_time(@terms.closes)}"</small>
    </div>
    "regular" => "{rupiah.text(offer.proposal.regular)}"
    "low" => "{rupiah.text(offer.proposal.lowest_before)}"
    "price" => "{rupiah.text(@terms.price)}"
    "badge" => <BadgeCell sale={sale_of(offer)}/>
    else => <div class="lines">
      <PhaseLabel phase={offer.proposal.phase}/>
      " " <Flags flags={flags_of(offer)}/>
    </div>
  }
}
