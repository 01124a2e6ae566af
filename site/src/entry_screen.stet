// Where a seller enters any number of their items in a campaign.
import calls
import fields
import extra/data_table { DataTable }
import ../../share/goods { Kind }
import ../../share/rupiah { Rupiah, TypedPrice }
import ../../share/wib
import ../../src/entering { Candidate, TickedItem }
import ../../src/market
import ../../src/offer { Phase }
import ./batch_report { BatchReport, Refused, Report }
import ./campaign_parts { promise, times }
import ./item_art { ItemArt }
import ./layout { Layout }
import ./offer_parts { PhaseLabel }

view EntryScreen(id: Int) at "/shop/campaigns/{id}" in Layout {
  live candidates = await Server.entering.candidates(id)
  live shown = await Server.market.one_campaign(id)
  live campaign = @shown.campaign

  <title>"Enter {@campaign.name}"</title>
  <hgroup>
    <h1>"Enter {@campaign.name}"</h1>
    <p>
      "{promise(@campaign)}, from {times(@campaign)}. The deadline for entries is {wib.date_time(@campaign.deadline)}."
    </p>
  </hgroup>
  match @shown.stage {
    :taking_entries => <EntryTable campaign_id={id} candidates={@candidates}/>
    :called_off => <p class="empty">"This campaign was called off."</p>
    else => <p class="empty">"The deadline has passed."</p>
  }
}

data Row {
  id: Int,
  name: Text,
  kind: Kind,
  low: Int,
  is_new_listing: Bool,
  highest: Int?,
  entry: Phase?,
}

Row is fields.Fields

fn Row.new(item: Candidate) -> Row {
  Row {
    id: item.item_id,
    name: item.name,
    kind: item.kind,
    low: item.low,
    is_new_listing: item.is_new_listing,
    highest: item.highest,
    entry: item.entry,
  }
}

type Percentage = Int where 1 <= it <= 99, "Enter a whole percentage from 1 to 99."

view EntryTable(campaign_id: Int, candidates: List<Candidate>) {
  // The table's own selection would be cleared by each search.
  var ticks = Set<Int>()
  var prices = Map<Int, Text>()
  var report: Report? = none
  live columns = [
    data_table.column("name", "Item"),
    data_table.column("low", "Forecast 30-day low"),
    data_table.column("highest", "Highest price that qualifies"),
    data_table.column("price", "Your price (Rp)", has_data: false),
    data_table.column("entry", "Entry"),
  ]
  live table = data_table.table(candidates.map(item => Row(item)), row => "{row.id}", @columns)
  live ticked = candidates.filter(item => @ticks.has(item.item_id))

  fn fill_in(percentage: Percentage) {
    for item in candidates {
      price = rupiah.reduced(item.low, percentage)
      @prices[item.item_id] = if price is some(amount) { "{TypedPrice { amount }}" } else { "" }
    }
  }

  fn submit() {
    if @ticked.is_empty() { fail calls.invalid("Tick the items to enter.") }
    names = Map.of(@ticked, item => (item.item_id, item.name))
    typed = names.keys().map(item_id => TickedItem { item_id, price: @prices.get(item_id) else "" })
    refused = await Server.entering.enter(campaign_id, typed)
    @report = Report {
      summary: "{(names.size - refused.size).with_noun("entry", "entries")} submitted for review.",
      heading: "{refused.size} not submitted:",
      refused: refused.map(item => Refused {
        name: names.get(item.item_id) else panic("only a ticked item is refused"),
        href: "/shop/items/{item.item_id}",
        reason: item.reason,
      }),
    }

    // These stay ticked, for another try.
    @ticks = Set.of(refused.map(item => item.item_id))
    Window.scroll_to("report")
  }

  if @report is some(latest) { <BatchReport report={latest}/> }
  <form on.submit={fill_in(form)}>
    <fieldset name="percentage">
      <label>
        "Percentage off each low" <input name="percentage" inputmode="numeric" required/>
      </label>
      <button>"Fill in the prices"</button>
    </fieldset>
  </form>
  <div class="row">
    <button class="small" on.click={for row in @table.matching_rows() { @ticks.add(row.id) }}>
      "Tick all that match"
    </button>
    <button class="small ghost" on.click={@ticks = Set()}>"Untick all"</button>
  </div>
  <DataTable table={@table} label="Items" empty="You haven't listed anything yet.">
    view cell(row, field) {
      match field {
        "name" => <label class="tick">
          <input
            type="checkbox"
            checked={@ticks.has(row.id)}
            on.change={if checked { @ticks.add(row.id) } else { _ = @ticks.swap_remove(row.id) }}
          />
          <span class="row-title"><ItemArt kind={row.kind}/>{row.name}</span>
        </label>
        "low" => "{rupiah.text(row.low)}"
        "highest" => if row.highest is some(highest) {
          "{rupiah.text(highest)}"
        } else {
          "None{if row.is_new_listing { ": new listing" } else { "" }}"
        }
        "price" => <input
          class="price"
          aria-label="Price for {row.name}"
          inputmode="numeric"
          autocomplete="off"
          value={@prices.get(row.id) else ""}
          on.input={@prices[row.id] = value}
        />
        else => if row.entry is some(phase) { <PhaseLabel phase={phase}/> }
      }
    }
  </DataTable>
  <div class="batch-bar">
    <button class="primary" on.click={await submit()}>"Submit {@ticked.size} for review"</button>
  </div>
}
