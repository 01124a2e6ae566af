// What the server saves, and the rules that it follows. Rows are held in memory, and each change is
// synced to a log on disk before the reply is sent.
import server/members
import server/private_rows { Private }
import server/saved_state
import server/store
import ../share/rupiah { Rupiah }
import ./catalog { Catalog, has_cyrillic_or_greek, is_legible }
import ./offer { Offer, OfferKey, Offers }
import ./roles { Role }
import ./row_rules
import ./validity { is_valid }

// A form shows the message that follows each `where`.
pub type UserName = Text
  where not it.is_blank() and it.char_count() <= 100, "Enter a name of up to 100 characters."

// When a member began watching an item, and what it cost then.
pub data Watch { since: Moment, price: Rupiah }

pub type State {
  // By user id. Show these to others, and not email addresses.
  pub names: store.Table<Text, UserName> = store.Table(),
  pub catalog: Catalog = Catalog {},
  pub offers: Offers = store.Table(),
  pub watches: store.Table<(Text, Int), Watch> = store.Table(),  // by user id and item id
}

pub State is store.Tables

pub inline fn State.replace_offer(edit self, key: OfferKey, offer: Offer) {
  claim identical(row_rules.inside(@offers.row(key)), some(offer))
  claim @offers.differs_only_at(old @offers, key)

  stored = @offers.get(key) else panic("the caller has just read it")
  @offers.put(key, Private(stored.owner, offer))
}

pub const database = saved_state.Database<State>.new()

// Users sign in with an email address that they've shown is theirs. Their session is in a cookie.
pub const store_options: saved_state.Options = saved_state.Options {
  members: members.Options {
    token_transport: :cookie,
    names: :confirmed_emails,
    // So that an admin who leaves can be removed by another.
    top_role: Role.admin.rank(),
  },
}

pub State is saved_state.Stored {
  keeps_members = true
  keeps_jobs = true
  staff_role = Role.manager.rank()  // The lowest rank for an export that takes `Staff`.

  // This runs after every change, whichever mutation, job or sign-up made it. If a rule is broken,
  // nothing is saved. Each `proved require` shows that no change ever tries to break its rule.
  fn rules(before: State, after: State, edit tx: saved_state.Tx) {
    State { names, catalog, offers, watches } = after
    Catalog { shops, items, prices, campaigns } = catalog

    only_own_name = names.all_changes(before.names, (member_id, _, _) => member_id == tx.user_id)
    tx.guard_rule(
      "only staff can set someone else's name",
      only_own_name or tx.role >= Role.manager.rank(),
    )

    own_watches = watches.all_changes(before.watches, (key, _, _) => key.0 == tx.user_id)
    kept_own_watches = tx.keeps_rule("only its owner changes a watchlist", own_watches)
    proved require kept_own_watches

    own_shop = shops.all_changes(before.catalog.shops, (seller_id, old_shop, _) => {
      old_shop is none and seller_id == tx.user_id
    })

    kept_own_shop = tx.keeps_rule("a member opens their own shop, and it then stays", own_shop)
    proved require kept_own_shop

    free_name = shops.all_changes(before.catalog.shops, (_, _, shop) => {
      shop is some(opened) and catalog.count_shops_named(opened.name) == 1
    })

    tx.guard_rule("a new shop's name reads like no other", free_name)

    // ShopName can't say this, since older shops keep their names.
    plain_name = shops.all_changes(before.catalog.shops, (_, _, shop) => {
      shop is some(opened) and not has_cyrillic_or_greek(opened.name)
    })

    kept_plain_name = tx.keeps_rule("a new shop's name has no Cyrillic or Greek letter", plain_name)
    proved require kept_plain_name

    legible_shop = shops.all_changes(before.catalog.shops, (_, _, shop) => {
      shop is some(opened) and is_legible(opened.name) and is_legible(opened.city)
    })

    legible_item = items.all_changes(before.catalog.items, (_, old_item, new_item) => {
      old_item is not none or (new_item is some(listed) and is_legible(listed.name))
    })

    legible_campaign = campaigns.all_changes(
      before.catalog.campaigns,
      (_, old_campaign, new_campaign) => {
        old_campaign is not none or (new_campaign is some(added) and is_legible(added.name))
      },
    )

    kept_legible = tx.keeps_rule(
      "a new name has something visible, and no direction mark",
      legible_shop and legible_item and legible_campaign,
    )
    proved require kept_legible

    // These go by the saved roles. `tx.role` is from when the request began to arrive.
    no_role = shops.all_changes(before.catalog.shops, (seller_id, _, _) => {
      (tx.members.get(seller_id)?.role else 0) < Role.manager.rank()
    })

    kept_no_role = tx.keeps_rule("a manager doesn't open a shop", no_role)
    proved require kept_no_role

    no_shop = tx.members.new_roles()
      .all(given => { given.role < Role.manager.rank() or not shops.has(given.id) })

    tx.guard_rule("a seller isn't made a manager", no_shop)

    same_item = items.all_changes(before.catalog.items, (_, old_item, new_item) => {
      row_rules.is_same_item(old_item, new_item)
    })

    kept_same_item =
      tx.keeps_rule("an item keeps its name and shop, and retires for good", same_item)
    proved require kept_same_item

    own_items = items.all_changes(before.catalog.items, (_, old_item, new_item) => {
      row_rules.is_sellers_item(before, tx, old_item, new_item)
    })

    kept_own_items = tx.keeps_rule("only its seller lists or edits an item", own_items)
    proved require kept_own_items

    same_goods = items.all_changes(before.catalog.items, (id, old_item, new_item) => {
      row_rules.keeps_offered_goods(before, tx, id, old_item, new_item)
    })

    tx.guard_rule("the goods stay the same while an offer is under way", same_goods)

    dated = items.all_changes(before.catalog.items, (_, old_item, new_item) => {
      row_rules.dates_changed_details(tx, old_item, new_item)
    })

    kept_dated = tx.keeps_rule("an item has the date of its latest change of details", dated)
    proved require kept_dated

    own_prices = prices.all_changes(before.catalog.prices, (key, _, entry) => {
      row_rules.is_sellers_price(before, after, tx, key, entry)
    })

    kept_own_prices = tx.keeps_rule("only its seller sets an item's price", own_prices)
    proved require kept_own_prices

    only_appended = prices.all_changes(before.catalog.prices, (key, old_entry, new_entry) => {
      old_entry is none and new_entry?.at == tx.now and row_rules.comes_last(before, tx, key)
    })

    kept_past = tx.keeps_rule("nobody changes, removes or backdates a price", only_appended)
    proved require kept_past

    undos = prices.all_changes(before.catalog.prices, (key, _, entry) => {
      row_rules.is_fair_undo(before, tx, key.0, entry)
    })

    kept_undos = tx.keeps_rule("an undo is its seller's, exact, and within ten minutes", undos)
    proved require kept_undos

    planned = campaigns.all_changes(before.catalog.campaigns, (_, old_campaign, new_campaign) => {
      row_rules.is_set_up_or_called_off(before, tx, old_campaign, new_campaign)
    })

    kept_planned = tx.keeps_rule(
      "a manager sets a campaign up, and can only call it off before it opens",
      planned,
    )
    proved require kept_planned

    distinct = campaigns.all_changes(before.catalog.campaigns, (_, old_campaign, new_campaign) => {
      old_campaign is not none
        or (new_campaign is some(added) and catalog.count_campaigns_named(added.name, tx.now) == 1)
    })

    tx.guard_rule("a new campaign's name reads like no coming or running one's", distinct)

    sellers_offers = offers.all_changes(before.offers, (key, old_row, new_row) => {
      row = new_row else return false
      if old_row is some(was) { return row.owner == was.owner }
      row.owner == tx.user_id and items.get(key.0)?.seller_id == tx.user_id
    })

    kept_sellers_offers = tx.keeps_rule("an offer belongs to its item's seller", sellers_offers)
    proved require kept_sellers_offers

    own_terms = offers.all_changes(before.offers, (_, old_row, new_row) => {
      row_rules.has_sellers_terms(tx, old_row, new_row)
    })

    kept_own_terms = tx.keeps_rule("only its seller sets an offer's terms", own_terms)
    proved require kept_own_terms

    approvals = offers.all_changes(before.offers, (_, old_row, new_row) => {
      row_rules.is_fairly_approved(before, tx, old_row, new_row)
    })

    kept_approvals = tx.keeps_rule("a manager approves just what was submitted", approvals)
    proved require kept_approvals

    openings = prices.all_changes(before.catalog.prices, (key, _, entry) => {
      row_rules.opens_as_approved(before, tx, key, entry)
    })

    kept_openings = tx.keeps_rule("an offer opens as approved, and never early", openings)
    proved require kept_openings

    no_larger = offers.all_changes(before.offers, (_, old_row, new_row) => {
      row_rules.keeps_to_approved_badge(old_row, new_row)
    })

    kept_no_larger =
      tx.keeps_rule("no offer opens with a larger badge than was approved", no_larger)
    proved require kept_no_larger

    one_sale = prices.all_changes(before.catalog.prices, (key, _, entry) => {
      row_rules.opens_alone(before, tx, key, entry)
    })

    kept_one_sale = tx.keeps_rule("an item has one offer running at a time", one_sale)
    proved require kept_one_sale

    badges = prices.all_changes(before.catalog.prices, (key, _, entry) => {
      row_rules.is_measured_truly(before, tx, key, entry)
    })

    kept_badges = tx.keeps_rule("a badge starts from the thirty days' lowest price", badges)
    proved require kept_badges

    told = prices.all_changes(before.catalog.prices, (key, _, entry) => {
      row_rules.tells_of_changed_details(before, key, entry)
    })

    kept_told = tx.keeps_rule("a sale says when its item's details last changed", told)
    proved require kept_told

    movers = offers.all_changes(before.offers, (_, old_row, new_row) => {
      row_rules.is_moved_by_right(before, tx, old_row, new_row)
    })

    kept_movers = tx.keeps_rule("each step of an offer is its seller's or a manager's", movers)
    proved require kept_movers

    steps = offers.all_changes(before.offers, (_, old_row, new_row) => {
      row_rules.moves_in_order(old_row, new_row)
    })

    kept_steps = tx.keeps_rule("an offer takes its steps in order, on the same terms", steps)
    proved require kept_steps

    // Only its seller submits an offer, so one count serves however many a change submits.
    room = offers.all_changes(before.offers, (_, old_row, new_row) => {
      not row_rules.is_submission(old_row, new_row)
    }) or row_rules.fits_on_the_desk(after, tx)

    tx.guard_rule("a shop submits no more offers than the desk has room for", room)

    same_times = offers.all_changes(before.offers, (_, old_row, new_row) => {
      row_rules.keeps_to_its_campaign(before, old_row, new_row)
    })

    kept_same_times = tx.keeps_rule("an entry keeps its campaign, and that one's times", same_times)
    proved require kept_same_times

    in_time = offers.all_changes(before.offers, (_, old_row, new_row) => {
      row_rules.meets_the_deadline(before, tx, old_row, new_row)
    })

    kept_in_time = tx.keeps_rule("no entry is changed or submitted from its deadline on", in_time)
    proved require kept_in_time

    deep_enough = offers.all_changes(before.offers, (_, _, row) => {
      row_rules.is_approved_at_its_discount(before, row)
    })

    kept_deep_enough = tx.keeps_rule("no entry is approved under its least discount", deep_enough)
    proved require kept_deep_enough

    worthy = prices.all_changes(before.catalog.prices, (key, _, entry) => {
      row_rules.is_worthy_of_its_campaign(before, key, entry)
    })

    tx.guard_rule("a campaign's sale has its discount and times, and is no new listing's", worthy)

    enders = prices.all_changes(before.catalog.prices, (key, _, entry) => {
      row_rules.is_ended_by_right(before, after, tx, key, entry)
    })

    tx.guard_rule("only its seller or a manager ends a sale", enders)

    in_offer = prices.all_changes(before.catalog.prices, (key, _, entry) => {
      row_rules.is_kept_in_an_offer(before, after, tx, key, entry)
    })

    tx.guard_rule("a sale begins and ends in its offer too", in_offer)

    in_history = offers.all_changes(before.offers, (key, old_row, new_row) => {
      row_rules.is_kept_in_the_history(before, after, tx, key.0, old_row, new_row)
    })

    tx.guard_rule("an offer's sale is the one in the history", in_history)

    lapses = offers.all_changes(before.offers, (key, old_row, new_row) => {
      row_rules.opens_if_it_can(before, tx, key.0, old_row, new_row)
    })

    kept_lapses = tx.keeps_rule("a due offer opens unless it can't, or its badge has grown", lapses)
    proved require kept_lapses

    unseen = offers.all_changes(before.offers, (_, _, row) => row_rules.sale_in(row) is not none)
      or row_rules.is_same_catalog(before.catalog, catalog)
    kept_unseen = tx.keeps_rule("an unopened offer leaves the catalog alone", unseen)
    proved require kept_unseen

    news = prices.all_changes(before.catalog.prices, (key, _, entry) => {
      row_rules.is_news(before, tx, key, entry)
    })

    tx.guard_rule("an entry has a new price, or begins or ends a sale", news)

    // One item without these would take down the whole board.
    complete = items.all_changes(before.catalog.items, (id, old_item, new_item) => {
      if old_item is not none { return true }
      new_item is some(item) and shops.has(item.seller_id) and prices.count_under(id) > 0
    })

    kept_complete = tx.keeps_rule("an item is listed with a shop and a price", complete)
    proved require kept_complete

    // These proofs rest on the invariants. Only a test that breaks a rule on purpose skips them.
    if not tx.skips_proof {
      proved require if is_valid(before) { same_goods }
      proved require if is_valid(before) { worthy }
      proved require if is_valid(before) { enders }
      proved require if is_valid(before) { in_offer }
      proved require if is_valid(before) { in_history }
      proved require if is_valid(before) { news }
      proof validity.untouched_sales_agree(before, after)
      proved require if is_valid(before) { is_valid(after) }
    }
  }

  // A new build tries these on all the saved rows before it starts, with an empty `before`. They
  // read whole tables, so a change skips them, and is proved to keep them instead.
  fn invariants(before: State, after: State, edit checks: saved_state.Checks) {
    is_under_way = before.catalog.items.size() > 0

    owners = is_under_way or validity.check_owners(after)
    checks.guard_rule("an offer's owner sells its item", owners)

    in_order = is_under_way or validity.check_order(after.catalog)
    checks.guard_rule("a history is in order, with no gaps", in_order)

    sales = is_under_way or validity.check_sales(after)
    checks.guard_rule("a running offer has its item's latest sale", sales)

    entries = is_under_way or validity.check_entries(after)
    checks.guard_rule("an entry has its campaign's times, and is no new listing's", entries)

    proved require if is_valid(before)
        and checks.have_passed()
        and owners
        and in_order
        and sales
        and entries {
      is_valid(after)
    }
  }
}
