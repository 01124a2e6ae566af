// The rules on what a new shop, city, item or campaign is called. The types of names can't say
// these, since the names that are already saved stay.
import server/saved_state { Tx }
import ../catalog { Catalog }
import ../names { has_cyrillic_or_greek, is_legible }
import ../state { State }

pub fn check(before: State, after: State, edit tx: Tx) {
  Catalog { shops, items, prices: _, campaigns } = after.catalog

  free_shop_name = shops.all_changes(before.catalog.shops, (_, _, shop) => {
    shop is some(opened) and after.catalog.count_shops_named(opened.name) == 1
  })

  tx.guard_rule("a new shop's name reads like no other", free_shop_name)

  plain_letters = shops.all_changes(before.catalog.shops, (_, _, shop) => {
    shop is some(opened) and not has_cyrillic_or_greek(opened.name)
  })

  kept_plain_letters =
    tx.keeps_rule("a new shop's name has no Cyrillic or Greek letter", plain_letters)
  proved require kept_plain_letters

  legible_shop = shops.all_changes(before.catalog.shops, (_, _, shop) => {
    shop is some(opened) and is_legible(opened.name) and is_legible(opened.city)
  })

  legible_item = items.all_changes(before.catalog.items, (_, old_item, new_item) => {
    old_item is not none or (new_item is some(listed) and is_legible(listed.name))
  })

  legible_campaign = campaigns.all_changes(before.catalog.campaigns, (_, was, campaign) => {
    was is not none or (campaign is some(added) and is_legible(added.name))
  })

  kept_legible = tx.keeps_rule(
    "a new name has something visible, and no direction mark",
    legible_shop and legible_item and legible_campaign,
  )
  proved require kept_legible

  free_campaign_name = campaigns.all_changes(before.catalog.campaigns, (_, was, campaign) => {
    was is not none
      or (campaign is some(added) and after.catalog.count_campaigns_named(added.name, tx.now) == 1)
  })

  tx.guard_rule("a new campaign's name reads like no coming or running one's", free_campaign_name)
}
