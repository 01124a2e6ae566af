import tasks
import server/scenarios { TestClient }
import ../share/forecast { Terms }
import ../share/typed_terms { TypedTerms }
import ./account { joined, signed_in }
import ./campaigns { april, may, plan, set_up }
import ./drafting { change_terms, fill_desk, offer_for, seen_by, terms }
import ./listings { list_item, reprice }
import ./main { play }
import ./offer { OfferKey }
import ./offer_views
import ./review { approval_by, submission_by }
import ./sales { wait_past }
import ./shops { seller }

// Sari lists Kopi on 1 March, and Promo 5.5 is set up on 1 April. Both have the id 1, and
// every item costs Rp 100.000.
pub fn start_promo(others: List<Text> = []) -> TestClient {
  sari = seller("sari")
  _ = list_item(sari, "Kopi", 100_000, kind: :coffee)
  for name in others { _ = list_item(sari, name, 100_000) }
  wait_past(april(1))
  _ = set_up(plan())
  signed_in("sari")
}

pub fn entry_call(
  prices: [(Int, Int)],
  campaign_id: Int = 1,
) -> calls.ExportCall<List<RefusedItem>> {
  Server.entering.enter(campaign_id, prices.map(((item_id, price)) => TickedItem {
    item_id,
    price: "{price}",
  }))
}

pub fn entered(owner: TestClient, item_id: Int, price: Int, campaign_id: Int = 1) -> OfferKey {
  expect owner.send(entry_call([(item_id, price)], campaign_id: campaign_id)) == []
  (item_id, owner.send(Server.offer_views.on_item(item_id)).size)
}

pub fn approved_entry(
  owner: TestClient,
  item_id: Int,
  price: Int,
  campaign_id: Int = 1,
) -> OfferKey {
  (key, manager) = (entered(owner, item_id, price, campaign_id: campaign_id), signed_in("admin"))
  manager.send(Server.review.approve(approval_by(manager, key)))
  key
}

pub fn promo_terms(price: Int) -> TypedTerms {
  TypedTerms(Terms { price, opens: may(5), closes: may(8) })
}

test "each item is judged by itself, and nothing is saved for one that's refused" with scenarios {
  play(() => {
    sari = start_promo(others: ["Teh", "Gula", "Beras", "Retired"])
    _ = list_item(seller("budi"), "Rival's", 100_000)
    sari.send(Server.listings.retire(5))
    typed = [
      (7, "5"), (6, "5"), (5, "5"), (4, "150,000"), (3, "100.000"), (2, "80.001"),
      (1, "Rp. 80.000,-"), (1, "5"),
    ]
    refused = sari.send(Server.entering.enter(1, typed.map(((item_id, price)) => TickedItem {
      item_id,
      price,
    })))

    expect refused.map(it => "{it.item_id}: {it.reason}") == [
      "1: That overlaps this item's offer from 5 May 2027, 00:00 WIB. Change the times of one, or cancel it.",
      "2: Its forecast badge is 19%, and the campaign needs 20%.",
      "3: The offer has to be below the regular price, Rp 100.000.",
      "4: Its price must be whole rupiah, such as 150.000.",
      "5: That item has been taken off the board.",
      "6: That isn't your item.",
      "7: There's no such item.",
    ]
    expect sari.send(Server.offer_views.list())
        .map(it => (it.proposal.key(), it.proposal.terms, it.proposal.phase))
      == [((1, 1), promo_terms(80_000).terms(), :waiting)]

    for other in [joined("ani"), signed_in("admin")] {
      expect other.send(entry_call([(2, 5)])) fails e and e.kind is :forbidden
    }
  })
}

test "an item needs thirty days on the board by the opening" with scenarios {
  play(() => {
    _ = start_promo()
    wait_past(april(5) - 1m)
    sari = signed_in("sari")
    in_time = list_item(sari, "Teh", 100_000)
    wait_past(april(5))
    too_new = list_item(sari, "Gula", 100_000)
    refused = sari.send(entry_call([(in_time, 50_000), (too_new, 50_000)]))
    expect refused.map(it => (it.item_id, it.reason.contains("new listing"))) == [(too_new, true)]
  })
}

test "only an entry's price can be changed, and it has to qualify whenever it's submitted"
    with scenarios {
  play(() => {
    sari = start_promo()
    key = approved_entry(sari, 1, 80_000)
    expect change_terms(sari, key, each(terms(70_000, 65, 69), terms(70_000, 66, 68))) fails e
      and e.message.contains("only its price")
    expect change_terms(sari, key, promo_terms(80_001)) fails e and e.message.contains("19%")
    expect offer_for(sari, key).proposal.phase is :scheduled

    change_terms(sari, key, promo_terms(79_000))
    reprice(sari, 1, 95_000)
    expect sari.send(Server.drafting.submit(seen_by(sari, key))) fails e
      and e.message.contains("16%")
    change_terms(sari, key, promo_terms(76_000))
    sari.send(Server.drafting.submit(seen_by(sari, key)))
  })
}

test "from the deadline on, an entry can only be canceled, approved or sent back" with scenarios {
  play(() => {
    _ = start_promo(others: ["Teh", "Gula", "Beras"])
    wait_past(april(28) - 1m)
    (sari, manager) = (signed_in("sari"), signed_in("admin"))
    (kopi, teh, gula) =
      (approved_entry(sari, 1, 80_000), entered(sari, 2, 80_000), entered(sari, 3, 80_000))
    wait_past(april(28))
    expect sari.send(entry_call([(4, 80_000)])) fails e and e.message.contains("deadline")

    wait_past(april(29))
    expect change_terms(sari, kopi, promo_terms(70_000)) fails e and e.message.contains("deadline")
    expect offer_for(sari, kopi).proposal.phase is :scheduled
      and offer_for(sari, kopi).actions == [:cancel]
    manager.send(Server.review.send_back(submission_by(manager, teh), "No."))
    expect sari.send(Server.drafting.submit(seen_by(sari, teh))) fails e
      and e.message.contains("deadline")
    sari.send(Server.drafting.cancel(seen_by(sari, kopi)))

    wait_past(may(6))
    late = signed_in("admin")
    late.send(Server.review.approve(approval_by(late, gula)))
    scenarios.wait(3s)
    expect sales.on_board(3).price == 80_000
    wait_past(may(8))
    expect sales.on_board(3).price == 100_000
  })
}

test "the last places on the desk go to the oldest listings, even from two devices at once"
    with scenarios {
  set_time_limit(3m)
  play(() => {
    sari = seller("sari")
    ids = List.filled_by(5, i => list_item(sari, "Entry {i}", 100_000))
    for key in fill_desk(sari, 50)[..2] { sari.send(Server.drafting.cancel(seen_by(sari, key))) }
    _ = set_up(plan())
    call = entry_call(ids.reversed().map(id => (id, 80_000)))
    refused = tasks.map_index(2, _ => sari.send(call)).sorted_by(it => it.size)
    expect refused[0].map(it => it.item_id) == [3, 4, 5] and refused[1].size == 5
    expect refused[0].all(it => it.reason.contains("up to 500 offers awaiting review"))
  })
}
