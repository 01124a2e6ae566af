// How a manager sets a campaign up, and calls it off.
import calls
import server/backend { Now, Tx, User }
import ../share/campaign { Campaign, CampaignName, LeastDiscount }
import ../share/wib { TypedTime }
import ./access
import ./market { ShownCampaign }
import ./names { check_is_legible }
import ./schedule
import ./state { State }

export query list(user: User, db: State, now: Now) -> List<ShownCampaign> {
  access.check_is_manager(db, user)
  market.all_campaigns(db.catalog, now)
}

pub data Plan {
  name: CampaignName,
  deadline: TypedTime,
  opens: TypedTime,
  closes: TypedTime,
  least_discount: LeastDiscount,
}

// Returns the new campaign's id.
export mutation add(user: User, edit db: State, edit tx: Tx, plan: Plan) -> Int {
  access.check_is_manager(db, user)
  check_is_legible(plan.name, "name")
  (deadline, opens, closes) = (plan.deadline.at, plan.opens.at, plan.closes.at)
  schedule.check(:campaign, opens, closes, tx.now)
  if deadline <= tx.now {
    fail calls.invalid("The deadline has already passed.", field: "deadline")
  }

  if deadline > opens {
    fail calls.invalid("The deadline can't be after the opening.", field: "deadline")
  }

  if db.catalog.count_campaigns_named(plan.name, tx.now) > 0 {
    fail calls.invalid("A coming or running campaign has that name.", field: "name")
  }

  id = db.catalog.campaigns.size() + 1
  db.catalog.campaigns.insert(id, Campaign {
    name: plan.name,
    deadline,
    opens,
    closes,
    least_discount: plan.least_discount,
  })

  id
}

// This cancels its entries without editing them, as taking an item off the board does.
export mutation call_off(user: User, edit db: State, edit tx: Tx, id: Int) {
  access.check_is_manager(db, user)
  campaign = db.catalog.campaign(id)
  match db.catalog.stage_of(id, campaign, tx.now) {
    :called_off => fail calls.invalid("That campaign has already been called off.")
    :running | :ended => fail calls.invalid("A campaign can't be called off once it has opened.")
    :taking_entries | :coming =>
      db.catalog.campaigns.put(id, Campaign { ..campaign, is_called_off: true })
  }
}
