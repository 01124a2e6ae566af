// What the server saves, and the rules that it follows. Rows are held in memory, and each change is
// synced to a log on disk before the reply is sent.
import server/members
import server/private_rows { Private }
import server/saved_state
import server/store
import ../share/rupiah { Rupiah }
import ./catalog { Catalog }
import ./offer { Offer, OfferKey, Offers }
import ./roles { Role }
import ./rules/account_rules
import ./rules/campaign_rules
import ./rules/item_rules
import ./rules/name_rules
import ./rules/offer_rules
import ./rules/price_rules
import ./rules/sale_rules
import ./rules/saved_rows
import ./validity { is_valid }

// A form shows the message that follows each `where`.
pub type UserName = Text
  where not it.is_blank() and it.char_count() <= 100, "Enter a name of up to 100 characters."

// When a member began watching an item, and what it cost then.
pub data Watch { since: Moment, price: Rupiah }

pub type State {
  // By user id. Show these to others, and not email addresses.
  pub names: store.Table<Text, UserName> = store.Table(),
  pub catalog: Catalog = Catalog {},
  pub offers: Offers = store.Table(),
  pub watches: store.Table<(Text, Int), Watch> = store.Table(),  // by user id and item id
}

pub State is store.Tables

pub inline fn State.replace_offer(edit self, key: OfferKey, offer: Offer) {
  claim identical(saved_rows.inside(@offers.row(key)), some(offer))
  claim @offers.differs_only_at(old @offers, key)

  stored = @offers.get(key) else panic("the caller has just read it")
  @offers.put(key, Private(stored.owner, offer))
}

pub const database = saved_state.Database<State>.new()

// Users sign in with an email address that they've shown is theirs. Their session is in a cookie.
pub const store_options: saved_state.Options = saved_state.Options {
  members: members.Options {
    token_transport: :cookie,
    names: :confirmed_emails,
    // So that an admin who leaves can be removed by another.
    top_role: Role.admin.rank(),
  },
}

pub State is saved_state.Stored {
  keeps_members = true
  keeps_jobs = true
  staff_role = Role.manager.rank()  // The lowest rank for an export that takes `Staff`.

  // This runs after every change, whichever mutation, job or sign-up made it. If a rule is broken,
  // nothing is saved, and the log names the first. Each file in rules/ lists one subject's rules,
  // and then their tests of a changed row, in the same order. Those repeat the mutations' own tests
  // on purpose, so that one slip can't change both.
  //
  // A `proved require` there shows that no change ever tries to break its rule. One that's under
  // `tx.skips_proof` rests on the invariants, and only a test that breaks a rule skips it.
  fn rules(before: State, after: State, edit tx: saved_state.Tx) {
    // A new table won't compile until it's listed here, so give it rules.
    State { names: _, catalog, offers: _, watches: _ } = after
    Catalog { shops: _, items: _, prices: _, campaigns: _ } = catalog

    account_rules.check(before, after, edit tx)
    name_rules.check(before, after, edit tx)
    item_rules.check(before, after, edit tx)
    price_rules.check(before, after, edit tx)
    offer_rules.check(before, after, edit tx)
    sale_rules.check_new_sales(before, after, edit tx)
    sale_rules.check_both_copies(before, after, edit tx)
    sale_rules.check_due_offers(before, after, edit tx)
    campaign_rules.check(before, after, edit tx)

    if not tx.skips_proof {
      proof validity.untouched_sales_agree(before, after)
      proved require if is_valid(before) { is_valid(after) }
    }
  }

  // A new build tries these on all the saved rows before it starts, with an empty `before`. They
  // read whole tables, so a change skips them, and is proved to keep them instead.
  fn invariants(before: State, after: State, edit checks: saved_state.Checks) {
    may_be_a_start = before.catalog.items.size() == 0

    owners = not may_be_a_start or validity.check_owners(after)
    checks.guard_rule("an offer's owner sells its item", owners)

    in_order = not may_be_a_start or validity.check_order(after.catalog)
    checks.guard_rule("a history is in order, with no gaps", in_order)

    sales = not may_be_a_start or validity.check_sales(after)
    checks.guard_rule("a running offer has its item's latest sale", sales)

    entries = not may_be_a_start or validity.check_entries(after)
    checks.guard_rule("an entry has its campaign's times, and is no new listing's", entries)

    proved require if is_valid(before)
        and checks.have_passed()
        and owners
        and in_order
        and sales
        and entries {
      is_valid(after)
    }
  }
}
