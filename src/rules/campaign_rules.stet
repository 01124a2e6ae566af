// The rules on campaigns and their entries. Those on what an entry opens with are in
// sale_rules.stet, and those on a campaign's name are in name_rules.stet.
import server/private_rows { Private }
import server/saved_state { Tx }
import ../../share/campaign { Campaign }
import ../offer { Offer }
import ../state { State }
import ./saved_rows { inside, is_manager, is_submission }

pub fn check(before: State, after: State, edit tx: Tx) {
  campaigns = after.catalog.campaigns
  offers = after.offers

  never_edited = campaigns.all_changes(before.catalog.campaigns, (_, was, campaign) => {
    is_set_up_or_called_off(before, tx, was, campaign)
  })

  kept_never_edited = tx.keeps_rule(
    "a manager sets a campaign up, and can only call it off before it opens",
    never_edited,
  )
  proved require kept_never_edited

  same_times = offers.all_changes(before.offers, (_, old_row, new_row) => {
    keeps_to_its_campaign(before, old_row, new_row)
  })

  kept_same_times = tx.keeps_rule("an entry keeps its campaign, and that one's times", same_times)
  proved require kept_same_times

  before_deadline = offers.all_changes(before.offers, (_, old_row, new_row) => {
    meets_the_deadline(before, tx, old_row, new_row)
  })

  kept_before_deadline =
    tx.keeps_rule("no entry is changed or submitted from its deadline on", before_deadline)
  proved require kept_before_deadline

  least_discount =
    offers.all_changes(before.offers, (_, _, row) => is_approved_at_its_discount(before, row))

  kept_least_discount =
    tx.keeps_rule("no entry is approved under its least discount", least_discount)
  proved require kept_least_discount
}

fn is_set_up_or_called_off(
  before: State,
  tx: Tx,
  old_campaign: Campaign?,
  new_campaign: Campaign?,
) -> Bool {
  campaign = new_campaign else return false
  if not is_manager(before, tx) { return false }
  if old_campaign is some(was) {
    return tx.now < was.opens and campaign == Campaign { ..was, is_called_off: true }
  }

  tx.now < campaign.deadline <= campaign.opens < campaign.closes
    and campaign.closes - campaign.opens <= 30 * 24h
}

// An offer never joins or leaves a campaign, and an entry has its campaign's times.
fn keeps_to_its_campaign(
  before: State,
  old_row: Private<Offer>?,
  new_row: Private<Offer>?,
) -> Bool {
  offer = inside(new_row) else return true
  if inside(old_row) is some(was) {
    if was.campaign_id != offer.campaign_id { return false }
    if was.terms == offer.terms { return true }
  }

  id = offer.campaign_id else return true
  before.catalog.campaigns.get(id) is some(campaign)
    and offer.terms.opens == campaign.opens
    and offer.terms.closes == campaign.closes
}

fn meets_the_deadline(
  before: State,
  tx: Tx,
  old_row: Private<Offer>?,
  new_row: Private<Offer>?,
) -> Bool {
  offer = inside(new_row) else return true
  id = offer.campaign_id else return true
  campaign = before.catalog.campaigns.get(id) else return true
  tx.now < campaign.deadline or not (offer.status is :draft or is_submission(old_row, new_row))
}

fn is_approved_at_its_discount(before: State, new_row: Private<Offer>?) -> Bool {
  offer = inside(new_row) else return true
  id = offer.campaign_id else return true
  campaign = before.catalog.campaigns.get(id) else return true
  offer.status is not :approved or (offer.approved_badge else 0) >= campaign.least_discount
}
