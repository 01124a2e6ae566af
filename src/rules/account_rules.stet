// The rules on what's a member's own, and on keeping sellers and managers apart.
import server/saved_state { Tx }
import ../roles { Role }
import ../state { State }

pub fn check(before: State, after: State, edit tx: Tx) {
  State { names, catalog, offers: _, watches } = after
  shops = catalog.shops

  own_name = names.all_changes(before.names, (member_id, _, _) => member_id == tx.user_id)
  tx.guard_rule(
    "only staff can set someone else's name",
    own_name or tx.role >= Role.manager.rank(),
  )

  own_watches = watches.all_changes(before.watches, (key, _, _) => key.0 == tx.user_id)
  kept_own_watches = tx.keeps_rule("only its owner changes a watchlist", own_watches)
  proved require kept_own_watches

  own_shop = shops.all_changes(before.catalog.shops, (seller_id, old_shop, _) => {
    old_shop is none and seller_id == tx.user_id
  })

  kept_own_shop = tx.keeps_rule("a member opens their own shop, and it then stays", own_shop)
  proved require kept_own_shop

  // These go by the saved roles. `tx.role` is from when the request began to arrive.
  sellers_have_no_role = shops.all_changes(before.catalog.shops, (seller_id, _, _) => {
    (tx.members.get(seller_id)?.role else 0) < Role.manager.rank()
  })

  kept_sellers_have_no_role = tx.keeps_rule("a manager doesn't open a shop", sellers_have_no_role)
  proved require kept_sellers_have_no_role

  managers_have_no_shop = tx.members.new_roles()
    .all(given => { given.role < Role.manager.rank() or not shops.has(given.id) })

  tx.guard_rule("a seller isn't made a manager", managers_have_no_shop)
}
