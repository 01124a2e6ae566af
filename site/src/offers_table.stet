// A table of offers, for a seller or a manager.
import fields
import extra/data_table { DataTable }
import ../../share/goods { Kind }
import ../../share/history { Sale }
import ../../share/rupiah
import ../../share/wib
import ../../src/offer { Phase }
import ../../src/offer_views { ShownOffer }
import ./item_art { RowTitle }
import ./price_tag { Badge }

// `sale` is none for an offer that will never open. `words` has what its cells say, for the search.
data Row {
  item_id: Int,
  number: Int,
  name: Text,
  kind: Kind,
  shop: Text,
  campaign: Text,
  opens: Moment,
  price: Int,
  sale: Sale?,
  badge: Int,
  flags: List<Text>,
  phase: Phase,
  words: Text,
}

Row is fields.Fields

fn Row.new(offer: ShownOffer) -> Row {
  proposal = offer.proposal
  sale = if proposal.phase is :missed | :canceled { none } else { some(offer.sale) }
  (opens, badge) = (opening_time(offer), sale?.badge() else 0)
  flags: List<Text> = if sale is none { [] } else { flags_of(offer) }
  words: List<Text> = [
    wib.date(opens),
    rupiah.text(proposal.terms.price),
    if badge > 0 { "{badge}% off" } else { "None" },
    flags.join(" "),
    proposal.phase.label,
  ]

  Row {
    item_id: proposal.item_id,
    number: proposal.number,
    name: offer.listing.name,
    kind: offer.listing.kind,
    shop: offer.listing.shop,
    campaign: offer.campaign?.campaign.name else "",
    opens,
    price: proposal.terms.price,
    sale,
    badge,
    flags,
    phase: proposal.phase,
    words: words.join(" "),
  }
}

pub fn flags_of(offer: ShownOffer) -> List<Text> {
  var flags = offer.findings.map(finding => Text(finding.title()))
  if growth(offer) is some(figures) { flags.insert(0, "Badge grew: {figures}") }
  if shortfall(offer) is some(figures) { flags.insert(0, "Under the least discount: {figures}") }
  flags
}

pub view Flags(flags: List<Text>) {
  <span class="flags">
    for flag in flags { <span class="badge warning">{flag}</span> }
  </span>
}

// Both figures, if the offer's badge has grown since it was approved.
pub fn growth(offer: ShownOffer) -> Text? {
  "{try offer.outgrown_badge}% approved, {offer.sale.badge()}% forecast"
}

// Both figures, if an entry's forecast is under its campaign's least discount.
pub fn shortfall(offer: ShownOffer) -> Text? {
  "{offer.sale.badge()}% forecast, {try offer.missed_discount}% needed"
}

// An offer may have opened later than was planned.
pub fn opening_time(offer: ShownOffer) -> Moment {
  if offer.proposal.phase is :running | :ended {
    offer.sale.opened
  } else {
    offer.proposal.terms.opens
  }
}

pub view OffersTable(
  offers: List<ShownOffer>,
  empty: Str,
  shows_shop: Bool = false,
  order: Str = "-opens",
) {
  live columns = [
    data_table.column("name", "Item", also_shows: ["words"]),
    data_table.column("shop", "Shop", hidden: not shows_shop),
    data_table.column(
      "campaign",
      "Campaign",
      hidden: offers.all(offer => offer.campaign is none),
      cell_class: "wrap",
    ),
    data_table.column("opens", "Opens"),
    data_table.column("price", "Offer price"),
    data_table.column("badge", "Badge"),
    data_table.column("flags", "Flags", has_data: false),
    data_table.column("phase", "Status"),
  ]
  live table = data_table.table(
    offers.map(offer => Row(offer)),
    row => "{row.item_id}/{row.number}",
    @columns,
    default_sort: order,
  )

  <DataTable table={@table} label="Offers" empty={empty}>
    view cell(row, field) {
      match field {
        "name" => <RowTitle
          kind={row.kind}
          name={row.name}
          href="/offers/{row.item_id}/{row.number}"
        />
        "shop" => "{row.shop}"
        "campaign" => "{row.campaign}"
        "opens" => "{wib.date(row.opens)}"
        "price" => "{rupiah.text(row.price)}"
        "badge" => if row.sale is some(sale) and row.badge > 0 {
          <Badge sale={sale} is_new_listing={false}/>  // Its flags say "Short history" instead.
        } else {
          "None"
        }
        "flags" => <Flags flags={row.flags}/>
        else => <PhaseLabel phase={row.phase}/>
      }
    }
  </DataTable>
}

pub view PhaseLabel(phase: Phase) { <span class="status {tone(phase)}">{phase.label}</span> }

table tone(phase: Phase) -> Literal {
  :waiting                      => "warning"
  :sent_back or :missed         => "danger"
  :scheduled                    => "primary"
  :running                      => "success"
  :draft or :ended or :canceled => "muted"
}
