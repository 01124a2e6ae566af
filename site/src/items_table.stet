// A seller's table of their own items.
import fields
import extra/data_table { DataTable }
import ../../share/goods { Kind }
import ../../share/rupiah
import ../../src/listings { OwnItem }
import ./item_art { RowTitle }

data Row { id: Int, name: Text, kind: Kind, price: Int, regular: Int, recent_low: Int }

Row is fields.Fields

fn Row.new(item: OwnItem) -> Row {
  Row {
    id: item.listing.id,
    name: item.listing.name,
    kind: item.listing.kind,
    price: item.listing.price,
    regular: item.regular.amount,
    recent_low: item.recent_low,
  }
}

pub view ItemsTable(items: List<OwnItem>) {
  live columns = [
    data_table.column("name", "Item"),
    data_table.column("price", "Shoppers pay"),
    data_table.column("regular", "Regular price"),
    data_table.column("recent_low", "Lowest in the last 30 days"),
  ]
  live table = data_table.table(
    items.map(item => Row(item)),
    row => "{row.id}",
    @columns,
    default_sort: "name",
  )

  <DataTable
    table={@table}
    label="Items"
    empty="You haven't listed anything yet. An item's history starts when you do."
  >
    view cell(row, field) {
      match field {
        "name" => <RowTitle kind={row.kind} name={row.name} href="/shop/items/{row.id}"/>
        "price" => "{rupiah.text(row.price)}"
        "regular" => "{rupiah.text(row.regular)}"
        else => "{rupiah.text(row.recent_low)}"
      }
    }
  </DataTable>
}
