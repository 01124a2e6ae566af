// An item's public page.
import fields
import extra/data_table
import ../../share/periods
import ../../share/rupiah
import ../../share/wib
import ../../src/listings
import ../../src/market { ItemPage }
import ../../src/watchlist
import ./item_forms { RetireButton }
import ./item_parts { ItemHeader, PriceHistory }
import ./layout { Layout }
import ./watchlist_screen { WatchButton }

view ItemScreen(id: Int) at "/items/{id}" in Layout {
  live item = await Server.market.item(id)
  live rights = await Server.listings.rights(id)
  live is_watched = await Server.watchlist.has(id)

  <title>{@item.listing.name}</title>
  <ItemHeader listing={@item.listing}>
    if @rights.may_manage {
      <a class="button" href="/shop/items/{id}">"Manage item"</a>
    } else if @rights.may_retire {
      <RetireButton id={id} then="/"/>
    }
    <WatchButton item_id={id} is_watched={@is_watched}/>
  </ItemHeader>
  if not @item.description.is_blank() { <p class="description">{@item.description}</p> }
  <PriceHistory item={@item}/>
  <h2>"Every price that shoppers have seen"</h2>
  <PastPrices item={@item}/>
}

data PastPrice { start: Moment, end: Moment?, kind: Text, price: Int }

PastPrice is fields.Fields

fn past_prices(item: ItemPage) -> List<PastPrice> {
  periods.between(item.history, Moment.epoch(), item.as_of).map(period => PastPrice {
    start: period.start,
    end: if period.end < item.as_of { period.end } else { none },
    kind: if period.is_offer { "Offer" } else { "Regular" },
    price: period.price,
  })
}

view PastPrices(item: ItemPage) {
  live columns = [
    data_table.column("start", "From"),
    data_table.column("end", "Until", sortable: false),
    data_table.column("kind", "Kind"),
    data_table.column("price", "Price"),
  ]
  live table =
    data_table.table(past_prices(item), row => "{row.start}", @columns, default_sort: "-start")

  <data_table.Table table={@table} label="Past prices">
    view cell(row, field) {
      match field {
        "start" => "{wib.date_time(row.start)}"
        "end" => "{row.end.map(end => wib.date_time(end)) else "Now"}"
        "price" => "{rupiah.text(row.price)}"
        else => "{row.kind}"
      }
    }
  </data_table.Table>
  if @table.page_count > 1 { <data_table.Footer table={@table}/> }
}
