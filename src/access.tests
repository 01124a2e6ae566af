import server/access_test { Customer }
import server/scenarios { TestClient, anonymous }
import server/two_worlds
import ../share/forecast { Terms }
import ../share/typed_terms { TypedTerms }
import ./people
import ./review
import ./roles { Role }
import ./scenes {
  approval_by, approved, change_terms, drafted, drop_campaign, end_offer, entered, guess_at_offers,
  invited, joined, list_item, plan, play, reprice, seller, send_offer_back, set_up, signed_in,
  submission_by, submitted, terms, undo_latest, wait_past,
}

// This fails if a user can see or change what's another's, or use what's only for staff. It finds
// each export by itself, and the list has those that are meant for everyone.
test "each route keeps users apart" with scenarios {
  set_time_limit(5m)
  access_test.run(play, set_up_users, [
    :shared("/_calls/account/join"),
    :shared("/_calls/reset/*"),
    :shared("/_calls/market/*"),
    // Anyone may watch any item. secrecy.tests shows that nobody else can tell.
    :shared_input("POST /_calls/watchlist/*", "item_id"),
    :shared_reply("POST /_calls/watchlist/list"),
    // Every item's public page asks this, and the answer is only about the caller.
    :shared_input("POST /_calls/listings/rights", "id"),
    // Any seller may enter any campaign.
    :shared_input("POST /_calls/entering/*", "campaign_id"),
  ])
}

// The test above lets a `:shared` route send anything. This one plays a scene twice, changing only
// a secret, and fails if any route then sends an outsider something different.
test "only staff can tell what a member's email address is" with scenarios {
  set_time_limit(5m)
  two_worlds.run(play, worlds => {
    (admin, (bo, _)) = (signed_in("admin"), invited("bo"))
    _ = worlds.secretly_either(
      owner: admin,
      outsiders: [bo, anonymous()],
      () => admin.post_call(Server.people.invite("Ann", "ann@example.com", :member)),
      () => admin.post_call(Server.people.invite("Ann", "amy@example.com", :member)),
    )
    guess_at_offers(bo, 1)
  })
}

// List what a lower role may use after `except`, so that a route that's added later is refused too.
const only_for_admins = """
  /_calls/people/* except /_calls/people/list /_calls/people/invite /_calls/people/withdraw
  /_calls/people/set_disabled
  """

// This is called for each of two users, on one server. If the test can't make an export work, it
// prints a line to add here, and a release waits for that.
fn set_up_users(name: Str) -> Customer {
  (user, signed_out, admin) = (seller(name), joined("old-{name}"), signed_in("admin"))
  expect signed_out.post("/_calls/sign_out", "").status() == 204
  ((clerk, _), (leaver, leaver_id)) =
    (invited("clerk-{name}", :manager), invited("left-{name}", :manager))
  (_, newcomer_id) = invited("new-{name}")
  for role in Role.all.reversed() { admin.send(Server.people.set_role(newcomer_id, role)) }
  stock_shop(name, user, leaver)
  Customer {
    people: [user],
    staff: [copy admin, copy clerk],  // They may see every user's data.
    staff_only: ["/_calls/people/*", "/_calls/review/*", "/_calls/campaigns/*"],
    refused: [(signed_out, "/_calls/account/my_name"), (clerk, only_for_admins)],
    leavers: [(leaver, admin.new_call(Server.people.set_disabled(leaver_id, true)))],
  }
}

// Takes offers through each of their steps, so that the test has a working call to every route.
fn stock_shop(name: Str, owner: TestClient, manager: TestClient) {
  item_id = list_item(owner, "Rice from {name}", 100_000)
  reprice(owner, item_id, 1_200_000)
  undo_latest(owner, item_id)
  reprice(owner, item_id, 120_000)
  change_terms(owner, drafted(owner, item_id, terms(70_000, 3, 4)), terms(75_000, 3, 4))
  _ = submitted(owner, item_id, terms(80_000, 5, 8))
  refused = submitted(owner, item_id, terms(85_000, 8, 9))
  send_offer_back(manager, refused, "Not now, {name}.")

  tea = list_item(owner, "Tea from {name}", 100_000)
  _ = entered(owner, tea, 50_000, campaign_id: set_up(plan(name: "Promo for {name}")))
  key = submitted(owner, tea, terms(90_000, 5, 8))
  expect manager.send(Server.review.approve_many([approval_by(manager, key).value])) == []
  expect manager.send(Server.review.send_back_many([submission_by(manager, key).value], "No."))
    == []
  drop_campaign(set_up(plan(name: "Dropped for {name}")))

  soon = Clock.now().round_down(1m) + 2m
  brief =
    approved(owner, item_id, TypedTerms(Terms { price: 90_000, opens: soon, closes: soon + 1h }))
  wait_past(soon)
  end_offer(owner, brief)
}
