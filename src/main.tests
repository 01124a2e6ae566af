// The server against a shopper's diary.
import server/scenarios { TestClient, anonymous, kill, start }
import ../share/findings { Finding }
import ../share/goods { Kind }
import ../share/wib
import ./board { Filter }
import ./market
import ./offer { OfferKey }
import ./scenes {
  approved, approved_entry, cancel_offer, change_details, drop_campaign, end_offer, entry_call,
  joined, list_item, march, offer_for, play, reprice, seller, set_up, signed_in, terms, undo_latest,
  wait_past,
}
import ./undoing
import ./watchlist

// There are few prices, so that they often tie, and most pairs need rounding.
table Price | amount: Int {
  low       | 60_001
  fair      | 80_000
  usual     | 100_000
  raised    | 170_000
}

table Span | days: Int {
  day      | 1
  two_days | 2
  month    | 30
}

table Goods  | kind: Kind | description: Str {
  as_listed  | :staples   | ""
  smaller    | :staples   | "Half a sack"
  other_kind | :toys      | ""
}

type Move =
  | set_price(Price)
  | undo
  | describe(Goods)
  | get_approval(price: Price, delay: Span, length: Span)
  | get_early_approval(price: Price)
  | enter_campaign(price: Price)
  | call_off_newest
  | cancel_newest
  | end_sale
  | wait(Span)
  | crash

type Moves = List<Move> where it.size <= 12

// Until it opens, its `badge` is the one that the manager saw. Each campaign is for 20% or more.
data Plan {
  key: OfferKey,
  price: Int,
  opening_day: Int,
  closing_day: Int,
  badge: Int,
  campaign_id: Int? = none,
}

// A model of one item, written from SPEC.md and NOTES.md. It shares no code with the server.
// `seen` has each price that a shopper saw, with its day. An offer that has gone back for review
// stays in `upcoming` until it closes, since it still holds its time. `back_to` is the price that
// Undo would give. Only a wait takes as long as ten minutes. `warned_of` has each offer that has
// opened, and the day that its "Details changed" names, if it has that warning.
data Diary {
  today: Int = 1,
  regular: Int = 100_000,
  back_to: Int? = none,
  campaign_count: Int = 0,
  upcoming: List<Plan> = [],
  running: Plan? = none,
  seen: List<(Int, Int)> = [(1, 100_000)],
  goods: Goods = :as_listed,
  redescribed_on: List<Int> = [],
  warned_of: Map<OfferKey, Int?> = Map(),
}

fn Diary.price(self) -> Int { @running?.price else @regular }

fn Diary.look(edit self) { @seen.push((@today, @price())) }

fn Diary.next_day(edit self) {
  @today += 1
  @back_to = none
  today = @today
  if @running?.closing_day == today { @running = none }
  var returned = List<Plan>()
  for plan in @upcoming {
    if plan.opening_day != today or plan.price >= @regular { continue }
    low = @seen.filter(it => it.0 >= today - 30).map(it => it.1).min() else panic("it's listed")
    badge = List.filled_by(100, i => i + 1).count(n => n * low <= (low - plan.price) * 100)
    if plan.campaign_id is not none and badge < 20 { continue }
    if badge > plan.badge {
      returned.push(plan)
    } else {
      @running = Plan { ..plan, badge }
      @warned_of[plan.key] = @redescribed_on.filter(day => day >= today - 30).max()
    }
  }

  @upcoming.retain(
    plan => plan.closing_day > today and (plan.opening_day != today or returned.has(plan))
  )
  @look()
}

// Makes the move both on the server and in the diary.
fn Diary.make(edit self, move: Move, owner: TestClient) {
  match move {
    :set_price(price) => if price.amount <= (@running?.price else 0) {
      expect reprice(owner, 1, price.amount) fails e and e.message.contains("End the offer")
    } else {
      reprice(owner, 1, price.amount)
      if price.amount != @regular { @back_to = @regular }
      @regular = price.amount
    }
    :undo => if @back_to.take() is some(price) {
      undo_latest(owner, 1)
      @regular = price
    }
    :describe(goods) => @describe(owner, goods)
    :get_approval(price, delay, length) =>
      @get_approval(owner, price.amount, @today + delay.days, @today + delay.days + length.days)
    // A badge that's approved this far ahead can still grow.
    :get_early_approval(price) => @get_approval(owner, price.amount, @today + 32, @today + 34)
    :enter_campaign(price) => @enter_campaign(owner, price.amount, @today + 32, @today + 34)
    :call_off_newest => if @upcoming.last() is some(plan)
        and plan.campaign_id is some(id)
        and @today < plan.opening_day {
      drop_campaign(id)
      _ = @upcoming.pop()
    }
    :cancel_newest => if @upcoming.pop() is some(plan) { cancel_offer(owner, plan.key) }
    :end_sale => if @running.take() is some(plan) { end_offer(owner, plan.key) }
    :wait(span) => {
      for _ in 0..span.days { @next_day() }
      wait_past(march(@today))
    }
    :crash => {
      kill()
      start([])
    }
  }

  @look()
}

fn Diary.describe(edit self, owner: TestClient, goods: Goods) {
  if goods != @goods and (@running is not none or not @upcoming.is_empty()) {
    expect change_details(owner, 1, goods.kind, goods.description) fails e and e.kind is :invalid
  } else {
    change_details(owner, 1, goods.kind, goods.description)
    if goods != @goods { @redescribed_on.push(@today) }
    @goods = goods
  }
}

fn Diary.get_approval(
  edit self,
  owner: TestClient,
  price: Int,
  opening_day: Int,
  closing_day: Int,
) {
  typed = terms(price, opening_day, closing_day)
  if price >= @regular or @is_taken(opening_day, closing_day) {
    expect approved(owner, 1, typed) fails e and e.kind is :invalid
  } else {
    key = approved(owner, 1, typed)
    badge = offer_for(signed_in("admin"), key).sale.badge()
    @upcoming.push(Plan { key, price, opening_day, closing_day, badge })
  }
}

fn Diary.is_taken(self, opening_day: Int, closing_day: Int) -> Bool {
  opening_day < (@running?.closing_day else 0)
    or @upcoming.any(plan => plan.opening_day < closing_day and opening_day < plan.closing_day)
}

// The campaign is so far ahead that only offers can put its low under the regular price.
fn Diary.enter_campaign(
  edit self,
  owner: TestClient,
  price: Int,
  opening_day: Int,
  closing_day: Int,
) {
  @campaign_count += 1
  (opens, closes) = (march(opening_day), march(closing_day))
  id = set_up(
    scenes.plan(name: "Promo {@campaign_count}", deadline: opens, opens: opens, closes: closes)
  )

  var low = @regular
  if @running is some(plan) and plan.closing_day > opening_day - 30 { low = plan.price }
  for plan in @upcoming {
    if @today < plan.opening_day < opening_day and plan.closing_day > opening_day - 30 {
      low = min(low, plan.price)
    }
  }

  if price * 100 > low * 80 or @is_taken(opening_day, closing_day) {
    expect owner.send(entry_call([(1, price)], campaign_id: id)).size == 1
  } else {
    key = approved_entry(owner, 1, price, campaign_id: id)
    badge = (low - price) * 100 / low
    @upcoming.push(Plan { key, price, opening_day, closing_day, badge, campaign_id: id })
  }
}

// An offer keeps the warning that it opened with, whatever is changed once it's over.
fn Diary.check_warnings(self) {
  for key, day in @warned_of {
    expect_warning_of(day, offer_for(signed_in("sari"), key).findings)
    if @running?.key != key { continue }
    page = anonymous().send(Server.market.item(1))
    sale = page.listing.sale else panic("it's running")
    expect_warning_of(day, findings.of(findings.lasting_changes(page.history), sale))
  }
}

fn expect_warning_of(day: Int?, found: [Finding]) {
  warning = found.first_where(finding => finding.title() == "Details changed")?.detail()
  expect (warning is none) == (day is none)
  if day is some(changed) {
    expect warning?.contains(" on {wib.date(march(changed))},") == true
  }
}

// Returns the last badge.
fn compare_with_diary(moves: [Move]) -> Int? {
  joined("ani").send(Server.watchlist.add(list_item(seller("sari"), "Rice", 100_000)))
  var diary = Diary {}
  for move in moves {
    diary.make(move, signed_in("sari"))
    expect signed_in("sari").send(Server.undoing.offered(1))?.back_to == diary.back_to
    diary.check_warnings()
    for listing in [
      anonymous().send(Server.market.browse(Filter {})).cards[0].listing,
      anonymous().send(Server.market.item(1)).listing,
      signed_in("ani").send(Server.watchlist.list())[0].card.listing,
    ] {
      expect listing.price == diary.price() and listing.sale?.badge() == diary.running?.badge
      expect listing.campaign_name == diary.running?.campaign_id.map(id => "Promo {id}")
    }
  }

  diary.running?.badge
}

test "every screen has the price, badge and warning that a shopper's diary gives" (moves: Moves)
    with scenarios {
  set_time_limit(5m)

  // A last offer, whose badge depends on all that came before.
  finale: List<Move> = [:end_sale, :get_approval(:low, :day, :day), :wait(:day)]
  play(() => { _ = compare_with_diary(moves + finale) })
}

test "an ended offer's price counts for thirty days, and no longer" with scenarios {
  set_time_limit(2m)
  (delay, badge) = each((Span.month, 24), (Span.day, 64))
  var moves: List<Move> = [
    :get_approval(:fair, :day, :month),
    :wait(:two_days),
    :set_price(:raised),
    :crash,
    :end_sale,
  ]
  if delay is :day { moves.push(:wait(:month)) }
  moves += [:get_approval(:low, delay, :day), :wait(delay)]
  play(() => { expect compare_with_diary(moves) == badge })
}

test "an undone price counts for thirty days, and no longer" with scenarios {
  set_time_limit(2m)
  (delay, badge) = each((Span.day, 24), (Span.month, 39))
  moves: List<Move> = [
    :set_price(:fair),
    :crash,
    :undo,
    :undo,
    :wait(:day),
    :get_approval(:low, delay, :day),
    :wait(delay),
  ]
  play(() => { expect compare_with_diary(moves) == badge })
}

test "an offer opens only if a later price leaves its badge as large or smaller" with scenarios {
  set_time_limit(2m)
  (price, badge) = each<(Price, Int?)>((:fair, 24), (:usual, 39), (:raised, none))
  moves: List<Move> = [
    :get_early_approval(:low),
    :set_price(price),
    :wait(:month),
    :wait(:two_days),
  ]
  play(() => { expect compare_with_diary(moves) == badge })
}

test "an entry opens only if a later price leaves its badge between the least and the approved"
    with scenarios {
  set_time_limit(2m)
  (move, badge) = each<(Move, Int?)>(
    (:crash, 20),
    (:set_price(:raised), none),
    (:get_approval(:low, :two_days, :day), none),
    (:call_off_newest, none),
  )
  moves: List<Move> = [:enter_campaign(:fair), move, :wait(:month), :wait(:two_days)]
  play(() => { expect compare_with_diary(moves) == badge })
}

test "a change of details counts for thirty days, and for no offer that opened before it"
    with scenarios {
  set_time_limit(2m)
  gap = each<List<Move>>([], [:wait(:day)])
  moves: List<Move> = [:describe(:smaller)] + gap + [
    :get_approval(:fair, :month, :day),
    :wait(:month),
    :describe(:other_kind),
    :end_sale,
    :describe(:other_kind),
    :get_approval(:low, :day, :day),
    :wait(:day),
  ]
  play(() => { expect compare_with_diary(moves) == 24 })
}

// Most of the diary's moves never change the details, so here each offer follows a try at that.
data Round { goods: Goods, pause: Span?, delay: Span }

type Rounds = List<Round> where 1 <= it.size <= 3

test "each offer has the warning if, and only if, its goods changed in the thirty days" (
  rounds: Rounds,
) with scenarios {
  set_time_limit(5m)
  var moves = List<Move>()
  for round in rounds {
    moves.push(:describe(round.goods))
    if round.pause is some(span) { moves.push(:wait(span)) }
    moves += [:get_approval(:low, round.delay, :day), :wait(round.delay), :end_sale]
  }

  play(() => { _ = compare_with_diary(moves) })
}
