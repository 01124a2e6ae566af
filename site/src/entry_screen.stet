// Where a seller enters any number of their items in a campaign.
import calls
import fields
import extra/data_table { DataTable }
import ../../share/goods { Kind }
import ../../share/rupiah { Rupiah, TypedPrice }
import ../../share/wib
import ../../src/entering { Candidate, TickedItem }
import ../../src/market
import ../../src/offer { Phase }
import ./batch_report { BatchReport, Refused, Report }
import ./campaign_parts { promise, times }
import ./item_art { ItemArt }
import ./layout { Field, Layout }
import ./offers_table { PhaseLabel }

view EntryScreen(id: Int) at "/shop/campaigns/{id}" in Layout {
  live candidates = await Server.entering.candidates(id)
  live shown = await Server.market.one_campaign(id)
  live campaign = @shown.campaign

  <title>"Enter {@campaign.name}"</title>
  <hgroup>
    <h1>"Enter {@campaign.name}"</h1>
    <p>
      "{promise(@campaign)}, from {times(@campaign)}. The deadline for entries is {wib.date_time(@campaign.deadline)}."
    </p>
  </hgroup>
  match @shown.stage {
    :taking_entries => <EntryTable campaign_id={id} candidates={@candidates}/>
    :called_off => <p class="empty">"This campaign was called off."</p>
    else => <p class="empty">"The deadline has passed."</p>
  }
}

data Row {
  id: Int,
  name: Text,
  kind: Kind,
  low: Int,
  is_new_listing: Bool,
  highest: Int?,
  entry: Phase?,
}

Row is fields.Fields

fn Row.new(item: Candidate) -> Row {
  Row {
    id: item.item_id,
    name: item.name,
    kind: item.kind,
    low: item.low,
    is_new_listing: item.is_new_listing,
    highest: item.highest,
    entry: item.entry,
  }
}

type Percentage = Int where 1 <= it <= 99, "Enter a whole percentage from 1 to 99."

view EntryTable(campaign_id: Int, candidates: List<Candidate>) {
  var prices = Map<Int, Text>()
  var report: Report? = none
  live columns = [
    data_table.column("name", "Item"),
    data_table.column("low", "Forecast 30-day low"),
    data_table.column("highest", "Highest price that qualifies"),
    data_table.column("price", "Your price (Rp)", has_data: false),
    data_table.column("entry", "Entry"),
  ]
  live table = data_table.table(
    candidates.map(item => Row(item)),
    row => "{row.id}",
    @columns,
    selectable: true,
  )

  fn fill_in(percentage: Percentage) {
    for item in candidates {
      price = rupiah.reduced(item.low, percentage)
      @prices[item.item_id] = if price is some(amount) { "{TypedPrice { amount }}" } else { "" }
    }
  }

  fn submit() {
    rows = @table.selected_rows()
    if rows.is_empty() { fail calls.invalid("Tick the items to enter.") }
    ticked = rows.map(row => TickedItem { item_id: row.id, price: @prices.get(row.id) else "" })
    refused = await Server.entering.enter(campaign_id, ticked)
    names = Map.of(rows, row => (row.id, row.name))
    @report = Report {
      summary: "{(rows.size - refused.size).with_noun("entry", "entries")} submitted for review.",
      heading: "{refused.size} not submitted:",
      refused: refused.map(item => Refused {
        name: names.get(item.item_id) else panic("only a ticked item is refused"),
        href: "/shop/items/{item.item_id}",
        reason: item.reason,
      }),
    }

    @table.clear_selection()
    Window.scroll_to("report")
  }

  if @report is some(latest) { <BatchReport report={latest}/> }
  <form class="fill" on.submit={fill_in(form)}>
    <Field label="Percentage off each low" name="percentage" inputmode="numeric" required/>
    <button>"Fill in the prices"</button>
  </form>
  <DataTable table={@table} label="Items" empty="You haven't listed anything yet.">
    view buttons() {
      <button on.click={@table.select_all()}>"Tick all that match"</button>
    }
    view cell(row, field) {
      match field {
        "name" => <span class="row-title"><ItemArt kind={row.kind}/>{row.name}</span>
        "low" => "{rupiah.text(row.low)}"
        "highest" => if row.highest is some(highest) {
          "{rupiah.text(highest)}"
        } else {
          "None{if row.is_new_listing { ": new listing" } else { "" }}"
        }
        "price" => <input
          aria-label="Price for {row.name}"
          inputmode="numeric"
          autocomplete="off"
          value={@prices.get(row.id) else ""}
          on.input={@prices[row.id] = value}
        />
        else => if row.entry is some(phase) { <PhaseLabel phase={phase}/> }
      }
    }
  </DataTable>
  <div class="batch-bar">
    <button class="primary" on.click={await submit()}>
      "Submit {@table.selected.size} for review"
    </button>
  </div>
}
