// A table of offers, for a seller or a manager.
import fields
import extra/data_table { DataTable }
import ../../share/goods { Kind }
import ../../share/history { Sale }
import ../../share/rupiah
import ../../share/wib
import ../../src/offer { OfferKey, Phase }
import ../../src/offer_views { ShownOffer }
import ./item_art { RowTitle }
import ./offer_parts {
  BadgeCell, Flags, PhaseLabel, badge_of, flags_of, key_of, offer_address, offer_id, opening_time,
  sale_of, search_words,
}

// `words` has what its cells say, for the search.
data Row {
  offer_key: OfferKey,
  name: Text,
  kind: Kind,
  shop: Text,
  campaign: Text,
  opens: Moment,
  price: Int,
  sale: Sale?,
  badge: Int,
  flags: List<Text>,
  phase: Phase,
  words: Text,
}

Row is fields.Fields

fn Row.new(offer: ShownOffer) -> Row {
  proposal = offer.proposal
  opens = opening_time(offer)
  Row {
    offer_key: key_of(proposal),
    name: offer.listing.name,
    kind: offer.listing.kind,
    shop: offer.listing.shop,
    campaign: offer.campaign?.campaign.name else "",
    opens,
    price: proposal.terms.price,
    sale: sale_of(offer),
    badge: badge_of(offer),
    flags: flags_of(offer),
    phase: proposal.phase,
    words: search_words(offer, [wib.date(opens)]),
  }
}

pub view OffersTable(
  offers: List<ShownOffer>,
  empty: Str,
  shows_shop: Bool = false,
  order: Str = "-opens",
) {
  live columns = [
    data_table.column("name", "Item", also_shows: ["words"]),
    data_table.column("shop", "Shop", hidden: not shows_shop),
    data_table.column(
      "campaign",
      "Campaign",
      hidden: offers.all(offer => offer.campaign is none),
      cell_class: "wrap",
    ),
    data_table.column("opens", "Opens"),
    data_table.column("price", "Offer price"),
    data_table.column("badge", "Badge"),
    data_table.column("flags", "Flags", has_data: false),
    data_table.column("phase", "Status"),
  ]
  live table = data_table.table(
    offers.map(offer => Row(offer)),
    row => offer_id(row.offer_key),
    @columns,
    default_sort: order,
  )

  <DataTable table={@table} label="Offers" empty={empty}>
    view cell(row, field) {
      match field {
        "name" => <RowTitle kind={row.kind} name={row.name} href={offer_address(row.offer_key)}/>
        "shop" => "{row.shop}"
        "campaign" => "{row.campaign}"
        "opens" => "{wib.date(row.opens)}"
        "price" => "{rupiah.text(row.price)}"
        "badge" => <BadgeCell sale={row.sale}/>
        "flags" => <Flags flags={row.flags}/>
        else => <PhaseLabel phase={row.phase}/>
      }
    }
  </DataTable>
}
