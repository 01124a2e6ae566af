// The managers' list of campaigns, and the form that sets one up.
import fields
import extra/data_table { DataTable }
import widgets/dialog
import widgets/toasts
import ../../share/campaign { Stage }
import ../../share/wib
import ../../src/campaigns
import ../../src/market { ShownCampaign }
import ./campaign_parts { StageLabel }
import ./layout { Field, Layout }

view CampaignsScreen() at "/campaigns" in Layout {
  live all = await Server.campaigns.list()
  var is_adding = false

  <title>"Campaigns"</title>
  <header>
    <hgroup>
      <h1>"Campaigns"</h1>
      <p>"Sellers enter their items, and each entry comes to the desk for review."</p>
    </hgroup>
    <button class="primary" on.click={@is_adding = true}>"New campaign"</button>
  </header>
  if @is_adding { <NewCampaignDialog on.close={@is_adding = false}/> }
  <CampaignsTable all={@all}/>
}

view NewCampaignDialog(on.close) {
  <dialog.Dialog aria-label="New campaign" on.close={on.close()}>
    <h2>"New campaign"</h2>
    <form
      on.submit={
        _ = await Server.campaigns.add(form)
        toasts.show("The campaign has been announced.", kind: :success)
        await on.close()
      }
    >
      <Field label="Name" name="name" required autofocus autocomplete="off"/>
      <Field label="Entry deadline (WIB)" name="deadline" type="datetime-local" required/>
      <Field label="Opens (WIB)" name="opens" type="datetime-local" required/>
      <Field label="Closes (WIB)" name="closes" type="datetime-local" required/>
      <Field label="Least discount (%)" name="least_discount" inputmode="numeric" required/>
      <small class="muted">"It's announced at once, and can't be edited."</small>
      <footer>
        <button class="primary">"Set it up"</button>
        <button type="button" on.click={on.close()}>"Cancel"</button>
      </footer>
    </form>
  </dialog.Dialog>
}

data Row {
  id: Int,
  name: Text,
  deadline: Moment,
  opens: Moment,
  closes: Moment,
  least: Int,
  stage: Stage,
}

Row is fields.Fields

fn Row.new(shown: ShownCampaign) -> Row {
  campaign = shown.campaign
  Row {
    id: shown.id,
    name: campaign.name,
    deadline: campaign.deadline,
    opens: campaign.opens,
    closes: campaign.closes,
    least: campaign.least_discount,
    stage: shown.stage,
  }
}

view CampaignsTable(all: List<ShownCampaign>) {
  live columns = [
    data_table.column("name", "Campaign", cell_class: "wrap"),
    data_table.column("deadline", "Entry deadline", cell_class: "wrap"),
    data_table.column("opens", "Opens", cell_class: "wrap"),
    data_table.column("closes", "Closes", cell_class: "wrap"),
    data_table.column("least", "Least discount"),
    data_table.column("stage", "Status"),
    data_table.actions_column("Actions", width: 104),
  ]
  live table = data_table.table(
    all.map(shown => Row(shown)),
    row => "{row.id}",
    @columns,
    default_sort: "-opens",
  )

  <DataTable table={@table} label="Campaigns" empty="No campaign has been set up yet.">
    view cell(row, field) {
      match field {
        "name" => <a href="/campaigns/{row.id}">{row.name}</a>
        "deadline" => "{wib.date_time(row.deadline)}"
        "opens" => "{wib.date_time(row.opens)}"
        "closes" => "{wib.date_time(row.closes)}"
        "least" => "{row.least}%"
        "stage" => <StageLabel stage={row.stage}/>
        else => if row.stage is :taking_entries | :coming {
          <button class="small" aria-label="Call off {row.name}" on.click={await call_off(row)}>
            "Call off"
          </button>
        }
      }
    }
  </DataTable>
}

fn call_off(row: Row) {
  is_sure = await dialog.confirm(
    "Call off “{row.name}”?",
    detail: "That's for good. It cancels every entry, and tells their sellers why.",
    accept: "Call it off",
    decline: "Keep it",
    is_destructive: true,
  )
  if is_sure { await Server.campaigns.call_off(row.id) }
}
