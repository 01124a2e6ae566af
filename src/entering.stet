// How a seller enters many items in a campaign at once.
import calls
import server/backend { Tx, User }
import server/private_rows { Private }
import ../share/rupiah { TypedPrice }
import ../share/wib
import ./access
import ./drafting
import ./offer { Offer }
import ./state { State }

// The price is as it was typed, so that one that can't be read holds up only its own item.
pub data TickedItem { item_id: Int, price: Text }

pub data RefusedItem { item_id: Int, reason: Text }

// Submits an entry for each item that qualifies, oldest listing first, and returns the others.
export mutation enter(
  user: User,
  edit db: State,
  edit tx: Tx,
  campaign_id: Int,
  ticked: List<TickedItem>,
) -> List<RefusedItem> {
  access.check_may_enter(db, user)
  campaign = db.catalog.campaign(campaign_id)
  if campaign.is_called_off { fail calls.invalid("This campaign was called off.") }
  if tx.now >= campaign.deadline {
    fail calls.invalid("The deadline for entries was {wib.date_time(campaign.deadline)}.")
  }

  // Counting goes through all of the shop's offers, so it's only done once.
  var waiting = drafting.count_waiting(db, user, tx.now), refused = List<RefusedItem>()
  for item in ticked.sorted_by(it => it.item_id) {
    enter_one(user, edit db, campaign_id, item, waiting, tx.now) catch refusal {
      refused.push(RefusedItem { item_id: item.item_id, reason: refusal.message })
      continue
    }

    waiting += 1
  }

  refused
}

pub fn enter_one(
  user: User,
  edit db: State,
  campaign_id: Int,
  item: TickedItem,
  waiting: Int,
  now: Moment,
) {
  claim if fails { identical(db, old db) }

  _ = access.own_item(db, user, item.item_id)
  price = TypedPrice.read(item.price)
    else fail calls.invalid("Its price must be whole rupiah, such as 150.000.")
  terms = db.catalog.campaign(campaign_id).terms_at(price.amount)
  entry = Offer { terms, status: :submitted, campaign_id }
  drafting.check_submission(db, user, item.item_id, entry, waiting, now)
  db.offers.insert((item.item_id, db.offers.count_under(item.item_id) + 1), Private(user.id, entry))
}
