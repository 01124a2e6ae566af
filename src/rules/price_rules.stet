// The rules on adding to an item's history. Those on the sales in it are in sale_rules.stet.
import server/saved_state { Tx }
import ../../share/history { Entry }
import ../state { State }
import ../validity { is_valid }
import ./saved_rows { ended_sale, is_seller_of, new_sale, previous_entry }

pub fn check(before: State, after: State, edit tx: Tx) {
  prices = after.catalog.prices

  own_prices = prices.all_changes(before.catalog.prices, (key, _, entry) => {
    is_sellers_price(before, after, tx, key, entry)
  })

  kept_own_prices = tx.keeps_rule("only its seller sets an item's price", own_prices)
  proved require kept_own_prices

  only_appended = prices.all_changes(before.catalog.prices, (key, old_entry, new_entry) => {
    old_entry is none and new_entry?.at == tx.now and comes_last(before, tx, key)
  })

  kept_only_appended = tx.keeps_rule("nobody changes, removes or backdates a price", only_appended)
  proved require kept_only_appended

  fair_undos = prices.all_changes(before.catalog.prices, (key, _, entry) => {
    is_fair_undo(before, tx, key.0, entry)
  })

  kept_fair_undos =
    tx.keeps_rule("an undo is its seller's, exact, and within ten minutes", fair_undos)
  proved require kept_fair_undos

  no_repeats = prices.all_changes(before.catalog.prices, (key, _, entry) => {
    differs_from_the_last(before, tx, key, entry)
  })

  tx.guard_rule("an entry has a new price, or begins or ends a sale", no_repeats)
  if not tx.skips_proof {
    proved require if is_valid(before) { no_repeats }
  }
}

// Opening or ending an offer adds an entry too, which repeats the regular price.
fn is_sellers_price(before: State, after: State, tx: Tx, key: (Int, Int), entry: Entry?) -> Bool {
  is_seller_of(key.0, after, tx) or entry?.regular == previous_entry(before, key)?.regular
}

fn comes_last(before: State, tx: Tx, key: (Int, Int)) -> Bool {
  key.1 == before.catalog.prices.count_under(key.0)
    and (previous_entry(before, key)?.at else tx.now) <= tx.now
}

// An undo puts back the price from before the latest change, unless that was an undo too.
fn is_fair_undo(before: State, tx: Tx, item_id: Int, entry: Entry?) -> Bool {
  if entry?.is_undo != true { return true }
  if not is_seller_of(item_id, before, tx) { return false }
  key = (item_id, before.catalog.place_of_latest_change(item_id))
  change = before.catalog.prices.get(key) else return false
  not change.is_undo
    and tx.now - change.at < 10m
    and entry?.regular == previous_entry(before, key)?.regular
}

// An entry that only repeated the last would tell everyone that something hidden had happened.
fn differs_from_the_last(before: State, tx: Tx, key: (Int, Int), entry: Entry?) -> Bool {
  entry?.regular != previous_entry(before, key)?.regular
    or new_sale(before, key, entry) is not none
    or ended_sale(before, tx, key, entry) is not none
}
