// The helpers that scenes share. A scene runs the real main on a simulated network, disk and clock.
import calls { Edit, Seen }
import test_tabs { BrowserTab, css }
import time
import server/scenarios {
  Checkpoint, Reply, TestClient, anonymous, as_user, becomes_true, checkpoint, last_as_reply, wait,
}
import ../share/forecast { Terms }
import ../share/goods { Kind }
import ../share/joining { anyone_may_join }
import ../share/rupiah { TypedPrice }
import ../share/typed_terms { TypedTerms }
import ../share/wib { TypedTime }
import ./account
import ./board { Listing }
import ./campaigns { Plan }
import ./catalog { Description }
import ./drafting
import ./entering { RefusedItem, TickedItem }
import ./listings { Details }
import ./main
import ./market
import ./offer { OfferKey, Phase, Reason }
import ./offer_views { Proposal, ShownOffer }
import ./people
import ./reset
import ./review { Approval, Submission }
import ./roles { Role }
import ./sales
import ./shops { Shop }
import ./undoing { Undo }

// Starts the server and runs a scene. Put any settings that the server needs here, as in "LIMIT=5".
pub fn play(scene: fn()) {
  settings: [Str] = [
    "ADMIN_EMAIL=admin@example.com",
    "ADMIN_PASSWORD=a-password",
    "SMTP={scenarios.mail_relay_address("smtp")}",
    "MAIL_FROM=app@example.com",
    "SITE_URL=https://app.example",
  ]

  scenarios.run(main.main, settings: settings, scene)
}

// ## Time

// Midnight in WIB, at the start of that day. A scene begins on the 1st, and day 32 is 1 April.
pub fn march(day: Int) -> Moment {
  (time.parse("2027-03-01T00:00:00+07:00") else panic("that's a time")) + 24h * (day - 1)
}

pub fn april(day: Int) -> Moment { march(31 + day) }

pub fn may(day: Int) -> Moment { april(30 + day) }

pub fn wait_until(moment: Moment) { wait(moment - Moment.from_ms(checkpoint().at)) }

// This gives the server a few seconds to do whatever is due at that moment.
pub fn wait_past(moment: Moment) { wait_until(moment + 3s) }

// ## People

// `Server.FILE.NAME(…)` makes the call that the page would. A client's `send` sends it and returns
// the result, or fails as it would on the page. `post_call` returns the whole reply.
pub fn joined(name: Str) -> TestClient {
  if not anyone_may_join { return invited(name).0 }
  since = checkpoint()
  _ = post_join(name, none)
  as_user(name).with_login(post_join(name, mailed_code(name, since)))
}

pub fn post_join(name: Str, code: Text?) -> Reply {
  anonymous().post_call(Server.account.join(name, "{name}@example.com", "a-password", code))
}

// Returns the code in the newest mail to them, which starts with that or with a link that ends in
// it.
pub fn mailed_code(name: Str, since: Checkpoint) -> Text {
  to_them: Text = "MAIL {name.lower_ascii()}@example.com"
  expect becomes_true(20s, () => not since.outgoing_calls(to_them).is_empty())
  line = copy last_as_reply(since.outgoing_calls(to_them)).body.lines()[0]
  Text(line.cut('#').1 else line)
}

// The settings in `play` add an admin, who is `signed_in("admin")`.
pub fn signed_in(name: Str) -> TestClient {
  signing_in = Server.account.sign_in("{name}@example.com", "a-password")
  as_user(name).with_login(anonymous().post_call(signing_in))
}

// Returns someone whom the admin has invited, and their account's id.
pub fn invited(name: Str, role: Role = :member) -> (TestClient, Text) {
  (admin, since) = (signed_in("admin"), checkpoint())
  admin.send(Server.people.invite(name, "{name}@example.com", role))
  anonymous().send(Server.reset.set_password(mailed_code(name, since), "a-password"))
  (signed_in(name), id_of(admin, name))
}

pub fn id_of(staff: TestClient, name: Str) -> Text {
  everyone = staff.send(Server.people.list())
  copy (everyone.first_where(it => it.email == "{name}@example.com") else panic("not listed")).id
}

// Returns a new member, who has opened a shop called "Toko NAME".
pub fn seller(name: Str) -> TestClient {
  member = joined(name)
  member.send(Server.shops.open(Shop { name: "Toko {name}", city: "Bandung" }))
  member
}

// ## Items

pub fn list_item(owner: TestClient, name: Str, amount: Int, kind: Kind = :staples) -> Int {
  owner.send(Server.listings.add(name, TypedPrice { amount }, Details { kind, description: "" }))
}

pub fn reprice(owner: TestClient, id: Int, amount: Int) {
  seen = owner.send(Server.listings.one(id)).regular
  _ = owner.send(price_change(id, seen.amount, amount))
}

pub fn price_change(id: Int, was: Int, amount: Int) -> calls.ExportCall<TypedPrice> {
  Server.listings.set_price(id, Edit.of(TypedPrice { amount: was }, TypedPrice { amount }))
}

pub fn change_details(owner: TestClient, id: Int, kind: Kind, description: Description) {
  seen = owner.send(Server.listings.one(id)).details
  _ = owner.send(Server.listings.describe(id, Edit.of(seen, Details { kind, description })))
}

pub fn undo_on_screen(owner: TestClient, id: Int) -> Seen<Undo> {
  Seen.of(owner.send(Server.undoing.offered(id)) else panic("no Undo is offered"))
}

pub fn undo_latest(owner: TestClient, id: Int) {
  owner.send(Server.undoing.undo(undo_on_screen(owner, id)))
}

pub fn on_board(item_id: Int) -> Listing { anonymous().send(Server.market.item(item_id)).listing }

// ## What a screen shows of an offer, and sends back with a step

pub fn offer_for(viewer: TestClient, key: OfferKey) -> ShownOffer {
  viewer.send(Server.offer_views.one(key.0, key.1)).offer
}

pub fn seen_by(viewer: TestClient, key: OfferKey) -> Seen<Proposal> {
  Seen.of(offer_for(viewer, key).proposal)
}

pub fn approval_by(viewer: TestClient, key: OfferKey) -> Seen<Approval> {
  page = viewer.send(Server.offer_views.one(key.0, key.1))
  Seen.of(Approval { proposal: page.offer.proposal, details: page.details })
}

// For an item that `list_item` has listed with its usual details.
pub fn approval_of(proposal: Proposal) -> Seen<Approval> {
  Seen.of(Approval { proposal, details: Details { kind: :staples, description: "" } })
}

pub fn submission_by(viewer: TestClient, key: OfferKey) -> Seen<Submission> {
  submission_of(offer_for(viewer, key).proposal)
}

pub fn submission_of(proposal: Proposal) -> Seen<Submission> {
  Seen.of(Submission { offer_key: proposal.key(), terms: proposal.terms, phase: proposal.phase })
}

// ## Steps on an offer
// Each looks at the offer first, as its screen would. A `_call` is made from what the viewer sees
// now, for a scene to send later, in a race or as someone else.

pub fn submit_offer(owner: TestClient, key: OfferKey) {
  owner.send(Server.drafting.submit(seen_by(owner, key)))
}

pub fn cancel_offer(owner: TestClient, key: OfferKey) { owner.send(cancel_call(owner, key)) }

pub fn cancel_call(viewer: TestClient, key: OfferKey) -> calls.ExportCall<()> {
  Server.drafting.cancel(seen_by(viewer, key))
}

pub fn approve_offer(manager: TestClient, key: OfferKey) {
  manager.send(approve_call(manager, key))
}

pub fn approve_call(viewer: TestClient, key: OfferKey) -> calls.ExportCall<()> {
  Server.review.approve(approval_by(viewer, key))
}

pub fn send_offer_back(manager: TestClient, key: OfferKey, reason: Reason) {
  manager.send(Server.review.send_back(submission_by(manager, key), reason))
}

pub fn end_offer(client: TestClient, key: OfferKey) {
  client.send(Server.sales.end(seen_by(client, key)))
}

pub fn change_terms(owner: TestClient, key: OfferKey, typed: TypedTerms) {
  saved = TypedTerms(offer_for(owner, key).proposal.terms)
  _ = owner.send(Server.drafting.revise(key.0, key.1, Edit.of(saved, typed)))
}

// ## New offers

pub fn terms(price: Int, opening_day: Int, closing_day: Int) -> TypedTerms {
  TypedTerms(Terms { price, opens: march(opening_day), closes: march(closing_day) })
}

pub fn drafted(owner: TestClient, item_id: Int, typed: TypedTerms) -> OfferKey {
  (item_id, owner.send(Server.drafting.add(item_id, typed)))
}

pub fn submitted(owner: TestClient, item_id: Int, typed: TypedTerms) -> OfferKey {
  key = drafted(owner, item_id, typed)
  submit_offer(owner, key)
  key
}

pub fn approved(owner: TestClient, item_id: Int, typed: TypedTerms) -> OfferKey {
  key = submitted(owner, item_id, typed)
  approve_offer(signed_in("admin"), key)
  key
}

// Day 62 is 1 May, so this is for 14 to 17 May.
pub fn approved_at_five_percent() -> OfferKey {
  sari = seller("sari")
  key = approved(sari, list_item(sari, "Rice", 100_000), terms(95_000, 75, 78))
  expect offer_for(sari, key).sale.badge() == 5
  key
}

// Submits ten offers on each of `count` new items, and returns them.
pub fn fill_desk(owner: TestClient, count: Int) -> List<OfferKey> {
  var keys = List<OfferKey>()
  for number in 0..count {
    item_id = list_item(owner, "Item {number}", 100_000)
    for day in 2..12 {
      keys.push(submitted(owner, item_id, terms(80_000, day, day + 1)))
    }
  }

  keys
}

// ## Campaigns

pub fn plan(
  name: Str = "Promo 5.5",
  deadline: Moment = april(28),
  opens: Moment = may(5),
  closes: Moment = may(8),
) -> Plan {
  Plan {
    name,
    deadline: TypedTime { at: deadline },
    opens: TypedTime { at: opens },
    closes: TypedTime { at: closes },
    least_discount: 20,
  }
}

pub fn set_up(wanted: Plan) -> Int { signed_in("admin").send(Server.campaigns.add(wanted)) }

pub fn drop_campaign(id: Int) { signed_in("admin").send(Server.campaigns.call_off(id)) }

// Sari lists Kopi on 1 March, and Promo 5.5 is set up on 1 April. Both have the id 1, and
// every item costs Rp 100.000.
pub fn start_promo(others: List<Text> = []) -> TestClient {
  sari = seller("sari")
  _ = list_item(sari, "Kopi", 100_000, kind: :coffee)
  for name in others { _ = list_item(sari, name, 100_000) }
  wait_past(april(1))
  _ = set_up(plan())
  signed_in("sari")
}

pub fn promo_terms(price: Int) -> TypedTerms {
  TypedTerms(Terms { price, opens: may(5), closes: may(8) })
}

pub fn entry_call(
  prices: [(Int, Int)],
  campaign_id: Int = 1,
) -> calls.ExportCall<List<RefusedItem>> {
  Server.entering.enter(campaign_id, prices.map(((item_id, price)) => TickedItem {
    item_id,
    price: "{price}",
  }))
}

pub fn entered(owner: TestClient, item_id: Int, price: Int, campaign_id: Int = 1) -> OfferKey {
  expect owner.send(entry_call([(item_id, price)], campaign_id: campaign_id)) == []
  (item_id, owner.send(Server.offer_views.on_item(item_id)).size)
}

pub fn approved_entry(
  owner: TestClient,
  item_id: Int,
  price: Int,
  campaign_id: Int = 1,
) -> OfferKey {
  key = entered(owner, item_id, price, campaign_id: campaign_id)
  approve_offer(signed_in("admin"), key)
  key
}

// ## An outsider's guesses

pub fn guessed(
  key: OfferKey,
  typed: TypedTerms,
  phase: Phase,
  lowest_before: Int = 100_000,
) -> Proposal {
  Proposal {
    item_id: key.0,
    number: key.1,
    terms: typed.terms(),
    phase,
    regular: 100_000,
    lowest_before,
  }
}

// These are the calls whose arguments `two_worlds` can't make up.
pub fn try_every_step(outsider: TestClient, guess: Proposal) {
  (seen, typed) = (Seen.of(guess), TypedTerms(guess.terms))
  _ = outsider.post_call(Server.drafting.add(guess.item_id, typed))
  _ = outsider.post_call(Server.drafting.revise(guess.item_id, guess.number, Edit.of(typed, typed)))
  _ = outsider.post_call(Server.campaigns.add(plan()))
  _ = outsider.post_call(Server.entering.enter(1, [
    TickedItem { item_id: guess.item_id, price: "{guess.terms.price}" },
  ]))
  _ = outsider.post_call(Server.review.approve_many([approval_of(guess).value]))
  _ = outsider.post_call(Server.review.send_back_many([submission_of(guess).value], "No."))
  undo = Undo { item_id: guess.item_id, place: 1, back_to: guess.regular, until: guess.terms.opens }
  for call in [
    Server.undoing.undo(Seen.of(undo)),
    Server.drafting.submit(seen),
    Server.drafting.cancel(seen),
    Server.review.approve(approval_of(guess)),
    Server.review.send_back(submission_of(guess), "No."),
    Server.sales.end(seen),
  ] {
    _ = outsider.post_call(call)
  }
}

pub fn guess_at_offers(outsider: TestClient, item_id: Int) {
  try_every_step(outsider, guessed((item_id, 1), terms(80_000, 5, 8), :scheduled))
}

// ## Through the page

pub fn join_by_form(tab: BrowserTab, name: Str) {
  if not anyone_may_join {
    _ = invited(name)
    return sign_in_by_form(tab, name, "a-password")
  }

  tab.click("Create an account")
  tab.type("Email", "{name}@example.com")
  tab.type("Name", name)
  tab.type("Password", "a-password")
  since = checkpoint()
  tab.click("Join")
  tab.type("Code", mailed_code(name, since))
  tab.click("Join")
}

pub fn sign_in_by_form(tab: BrowserTab, name: Str, password: Str) {
  tab.type("Email", "{name}@example.com")
  tab.type("Password", password)
  tab.click("Sign in")
}

pub fn has_green_tick(tab: BrowserTab) -> Bool {
  expect tab.is_visible("Discount check")
  tab.count(css(".discount-check h2 svg")) > 0
}
