// Where a manager approves the offers that they've ticked, or sends them back, and reads what came
// of that.
import calls
import ../../src/listings { Details }
import ../../src/offer { Reason }
import ../../src/offer_views { ShownOffer }
import ./batch_report { BatchReport, Refused, Report }
import ./decision_batches { Decision, Ticks, batch_size, earliest_first, report_on, send }
import ./decision_table { DecisionTable }

pub view DecisionPanel(offers: List<ShownOffer>, details: Map<Int, Details>, empty: Str) {
  // The table's own selection would forget an offer that's withdrawn, which has to be reported.
  var ticks = Ticks()
  var report: Report? = none

  // If a batch can't be sent, it and the later ones stay ticked.
  fn decide(decision: Decision) {
    if @ticks.is_empty() { fail calls.invalid("Tick the offers to decide on.") }
    in_order = earliest_first(@ticks)
    var sent = 0, refused = List<Refused>()
    for batch in in_order.chunks(batch_size) {
      refused += await send(decision, batch)
      sent += batch.size
      for it in batch { _ = @ticks.swap_remove(it.key()) }
      @report = report_on(decision, sent, refused)
    }

    Window.scroll_to("report")
  }

  fn send_back(reason: Reason) { await decide(:send_back(reason)) }

  <div class="stack">
    if @report is some(latest) { <BatchReport report={latest}/> }
    <DecisionTable offers={offers} details={details} empty={empty} ticks={edit @ticks}>
      view footer(unlisted) {
        if not @ticks.is_empty() {
          <div class="batch-bar">
            if unlisted > 0 {
              <small class="muted">"That includes {unlisted} no longer in this list."</small>
            }
            <button class="primary" on.click={await decide(:approve)}>
              "Approve {@ticks.size}"
            </button>
            <form on.submit={await send_back(form)}>
              <input
                name="reason"
                aria-label="Reason for sending them back"
                placeholder="Reason for sending back"
                autocomplete="off"
              />
              <button>"Send back {@ticks.size}"</button>
            </form>
          </div>
        }
      }
    </DecisionTable>
  </div>
}
