// Opening and ending offers. This is the only way from a private offer into the public catalog.
import calls { Seen }
import server/backend { Tx, User }
import server/jobs
import server/private_rows
import ../share/history { Sale, sale_for }
import ./catalog { Catalog }
import ./offer { Offer, OfferKey, campaign_was_called_off, item_was_retired }
import ./offer_views { Proposal, to_decide }
import ./state { State, database }
import ./validity { is_valid }

// Opens each approved offer at its time, until the server stops.
pub fn open_when_due() {
  jobs.when_due(database, db => db.offers.times(it => it.opens), open)
}

// The sale is dated now, which is later than planned if the server was down. That way the history
// has only what shoppers were really shown.
fn open(edit db: State, edit tx: Tx, key: OfferKey) {
  stored = db.offers.get(key) else return
  offer = stored.read(private_rows.read_as(stored.owner)) else return
  (item_id, terms) = (key.0, offer.terms)
  if offer.status is not :approved or tx.now < terms.opens { return }

  if obstacle(db.catalog, item_id, offer, tx.now) is some(reason) {
    return db.replace_offer(key, Offer { ..offer, status: :lapsed(reason) })
  }

  // Until the clock catches up, the badge would leave out the last prices, and might seem to have
  // grown.
  db.catalog.check_clock(item_id, tx.now)
  sale = sale_for(
    db.catalog.history_of(item_id),
    terms.price,
    tx.now,
    terms.closes,
    campaign_id: offer.campaign_id,
    details_changed: db.catalog.items.get(item_id)?.details_changed,
  )
  if offer.campaign(db.catalog) is some(campaign) and sale.badge() < campaign.least_discount {
    reason = "When it came due, its badge was {sale.badge()}%, and the campaign needs {campaign.least_discount}%."
    return db.replace_offer(key, Offer { ..offer, status: :lapsed(reason) })
  }

  if offer.is_outgrown_by(sale) {
    return db.replace_offer(key, Offer { ..offer, status: :submitted })
  }

  db.catalog.record(item_id, tx.now, db.catalog.latest(item_id).regular, sale)
  db.replace_offer(key, Offer { ..offer, status: :opened(sale) })
  prove if is_valid(old db) { is_valid(db) } by {
    validity.opened_sales_agree(old db, db, key, tx.now)
  }
}

fn obstacle(catalog: Catalog, item_id: Int, offer: Offer, now: Moment) -> Text? {
  (latest, terms) = (catalog.latest(item_id), offer.terms)
  if offer.is_called_off(catalog) { return campaign_was_called_off }
  if catalog.is_retired(item_id) { return item_was_retired }
  if now >= terms.closes { return "Its closing time passed before it could open." }
  if latest.sale_at(now) is not none { return "Another offer on the item was still running." }
  if terms.price >= latest.regular {
    return "By its opening time, the regular price was as low or lower."
  }

  none
}

// Ends a running offer early. The price that it showed stays in the history.
export mutation end(user: User, edit db: State, edit tx: Tx, seen: Seen<Proposal>) {
  key = seen.value.key()
  offer = to_decide(db, user, seen, :end, tx.now)
  :opened(sale) = offer.status else panic("only a running offer can be ended")
  latest = db.catalog.latest(key.0)
  db.catalog.record(key.0, tx.now, latest.regular, none)
  db.replace_offer(key, Offer { ..offer, status: :opened(Sale { ..sale, closes: tx.now }) })

  prove if is_valid(old db) { is_valid(db) and identical(latest.sale, some(sale)) } by {
    validity.ended_sales_agree(old db, db, key, tx.now)
  }
}
