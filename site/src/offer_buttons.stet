// What someone can do to an offer. The server says which of these to draw.
import calls
import router
import widgets/dialog
import widgets/toasts
import ../../src/drafting
import ../../src/listings { Details }
import ../../src/offer_views { ShownOffer }
import ../../src/review { Approval }
import ../../src/sales
import ./offer_parts { editor_address, key_of, submission_of }

// A withdrawn offer's screen gives way to an error, and starts over if the offer is submitted
// again. `deciding_on` can't see across that, so this has the path at which the buttons have been
// drawn.
var drawn_at: List<Text>? = none

task forget_on_leaving {
  restart on router.segments()

  if @drawn_at != router.segments() { @drawn_at = none }
}

pub view OfferButtons(offer: ShownOffer, details: Details) {
  var has_come_back = @drawn_at == router.segments()
  live decision = calls.deciding_on(offer.proposal)
  live approval = calls.deciding_on(Approval { proposal: offer.proposal, details })
  live submission = calls.deciding_on(submission_of(offer.proposal))

  task remember { @drawn_at = router.segments() }

  if offer.actions.has(:submit) {
    <button class="primary" on.click={await Server.drafting.submit(@decision.seen)}>
      "Submit for review"
    </button>
  }
  if offer.actions.has(:revise) {
    <a class="button" href={editor_address(key_of(offer.proposal))}>"Edit offer"</a>
  }
  if offer.actions.has(:cancel) {
    <button
      class="ghost"
      on.click={
        if await dialog.confirm(
          "Cancel this offer?",
          accept: "Cancel it",
          decline: "Keep it",
          is_destructive: true,
        ) {
          await Server.drafting.cancel(@decision.seen)
        }
      }
    >
      "Cancel offer"
    </button>
  }
  if offer.actions.has(:approve) {
    <button
      class="primary"
      on.click={
        if @has_come_back {
          @has_come_back = false
          fail calls.invalid(
            "This offer has changed since you opened it. Check it, and then press again."
          )
        }

        await Server.review.approve(@approval.seen)
        back_to_desk("The offer has been approved.")
      }
    >
      "Approve"
    </button>
  }
  if offer.actions.has(:send_back) {
    <form
      on.submit={
        await Server.review.send_back(@submission.seen, form)
        back_to_desk("The offer has been sent back.")
      }
    >
      <label>"Reason for sending it back" <textarea name="reason"></textarea></label>
      <button>"Send back"</button>
    </form>
  }
  if offer.actions.has(:end) {
    <button
      class="danger"
      on.click={
        if await dialog.confirm(
          "End this offer now?",
          detail: "It can't be reopened, and its price stays in the item's history.",
          accept: "End it",
          is_destructive: true,
        ) {
          await Server.sales.end(@decision.seen)
        }
      }
    >
      "End offer early"
    </button>
  }
}

fn back_to_desk(news: Str) {
  toasts.show(news, kind: :success)
  router.push("/review")
}
