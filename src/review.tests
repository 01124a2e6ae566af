import tasks
import server/scenarios { TestClient }
import ../share/typed_terms { TypedTerms }
import ./account { signed_in }
import ./drafting { change_terms, offer_for, seen_by, submitted, terms }
import ./listings { list_item, reprice }
import ./main { play }
import ./offer { OfferKey }
import ./shops { seller }

pub fn approved(owner: TestClient, item_id: Int, typed: TypedTerms) -> OfferKey {
  (key, manager) = (submitted(owner, item_id, typed), signed_in("admin"))
  manager.send(Server.review.approve(seen_by(manager, key)))
  key
}

test "neither its seller nor a rival can decide on an offer" with scenarios {
  play(() => {
    (sari, budi) = (seller("sari"), seller("budi"))
    seen = seen_by(sari, submitted(sari, list_item(sari, "Rice", 100_000), terms(80_000, 5, 8)))
    for decision in [Server.review.approve(seen), Server.review.send_back(seen, "No.")] {
      expect sari.send(decision) fails e and e.message == "Only a campaign manager can do that."
      expect budi.send(decision) fails e and e.kind is :not_found
    }
  })
}

test "an offer isn't approved if its terms or its item's price changed after it was seen"
    with scenarios {
  play(() => {
    (sari, manager) = (seller("sari"), signed_in("admin"))
    key = submitted(sari, list_item(sari, "Rice", 100_000), terms(80_000, 5, 8))
    seen = seen_by(manager, key)
    if each(true, false) {
      reprice(sari, key.0, 200_000)
    } else {
      change_terms(sari, key, terms(99_000, 5, 8))
      sari.send(Server.drafting.submit(seen_by(sari, key)))
    }

    expect manager.send(Server.review.approve(seen)) fails e and e.code == "changed_elsewhere"
  })
}

test "when an approval races with new terms, the new terms are never approved" with scenarios {
  play(() => {
    (sari, manager) = (seller("sari"), signed_in("admin"))
    key = submitted(sari, list_item(sari, "Rice", 100_000), terms(80_000, 5, 8))
    change = calls.Edit.of(terms(80_000, 5, 8), terms(99_000, 5, 8))
    racing = [
      manager.new_call(Server.review.approve(seen_by(manager, key))),
      sari.new_call(Server.drafting.revise(key.0, key.1, change)),
    ]
    _ = simulate(only: [], () => tasks.map_index(racing.size, i => racing[i].send()))
    expect offer_for(sari, key).proposal.phase is :draft
  })
}
