import time
import server/scenarios { TestClient }
import ./account { joined, signed_in }
import ./listings { list_item, reprice }
import ./main { play }
import ./offer_views { ShownOffer }
import ./shops { seller }

// Midnight in WIB, at the start of that day. A scene begins on the 1st, and day 32 is 1 April.
pub fn march(day: Int) -> Moment {
  (time.parse("2027-03-01T00:00:00+07:00") else panic("that's a time")) + 24h * (day - 1)
}

pub fn terms(price: Int, opening_day: Int, closing_day: Int) -> TypedTerms {
  TypedTerms(Terms { price, opens: march(opening_day), closes: march(closing_day) })
}

pub fn drafted(owner: TestClient, item_id: Int, typed: TypedTerms) -> OfferKey {
  (item_id, owner.send(Server.drafting.add(item_id, typed)))
}

pub fn submitted(owner: TestClient, item_id: Int, typed: TypedTerms) -> OfferKey {
  key = drafted(owner, item_id, typed)
  owner.send(Server.drafting.submit(seen_by(owner, key)))
  key
}

pub fn offer_for(viewer: TestClient, key: OfferKey) -> ShownOffer {
  viewer.send(Server.offer_views.one(key.0, key.1)).offer
}

pub fn seen_by(viewer: TestClient, key: OfferKey) -> Seen<Proposal> {
  Seen.of(offer_for(viewer, key).proposal)
}

pub fn change_terms(owner: TestClient, key: OfferKey, typed: TypedTerms) {
  saved = TypedTerms(offer_for(owner, key).proposal.terms)
  _ = owner.send(Server.drafting.revise(key.0, key.1, Edit.of(saved, typed)))
}

test "terms that make no sense are refused, with the reason" with scenarios {
  play(() => {
    sari = seller("sari")
    rice = list_item(sari, "Rice", 100_000)
    key = drafted(sari, rice, terms(99_999, 2, 32))
    for (typed, reason) in [
      (terms(100_000, 5, 8), "below the regular price, Rp 100.000"),
      (terms(80_000, 1, 8), "already passed"),
      (terms(80_000, 400, 401), "within a year"),
      (terms(80_000, 5, 5), "close after it opens"),
      (terms(80_000, 5, 36), "up to 30 days"),
    ] {
      expect drafted(sari, rice, typed) fails e and e.message.contains(reason)
      expect change_terms(sari, key, typed) fails e and e.message.contains(reason)
    }
  })
}

test "a draft that has gone stale can't be submitted" with scenarios {
  play(() => {
    sari = seller("sari")
    rice = list_item(sari, "Rice", 100_000)
    (early, late) =
      (drafted(sari, rice, terms(70_000, 2, 8)), drafted(sari, rice, terms(90_000, 9, 12)))
    reprice(sari, rice, 85_000)
    scenarios.wait(9h)
    expect sari.send(Server.drafting.submit(seen_by(sari, early))) fails e
      and e.message.contains("already passed")
    expect sari.send(Server.drafting.submit(seen_by(sari, late))) fails e
      and e.message.contains("Rp 85.000")
  })
}

test "submitted offers can meet but not overlap, and canceling one frees its time" with scenarios {
  play(() => {
    sari = seller("sari")
    rice = list_item(sari, "Rice", 100_000)
    first = submitted(sari, rice, terms(80_000, 5, 8))
    _ = submitted(sari, rice, terms(70_000, 8, 9))
    _ = submitted(sari, rice, terms(70_000, 4, 5))
    expect submitted(sari, rice, terms(60_000, 6, 7)) fails e
      and e.message.contains("overlaps this item's offer from 5 Mar 2027, 00:00 WIB")
    sari.send(Server.drafting.cancel(seen_by(sari, first)))
    _ = submitted(sari, rice, terms(60_000, 6, 7))
  })
}

test "a manager sees an offer only while it's submitted" with scenarios {
  play(() => {
    (sari, manager) = (seller("sari"), signed_in("admin"))
    key = drafted(sari, list_item(sari, "Rice", 100_000), terms(80_000, 5, 8))
    expect offer_for(manager, key) fails e and e.kind is :not_found
    sari.send(Server.drafting.submit(seen_by(sari, key)))
    expect manager.send(Server.offer_views.list()).size == 1
    expect change_terms(manager, key, terms(5, 5, 8)) fails e and e.kind is :forbidden
    expect manager.send(Server.drafting.cancel(seen_by(manager, key))) fails e
      and e.kind is :forbidden
    change_terms(sari, key, terms(90_000, 5, 8))
    expect manager.send(Server.offer_views.list()).is_empty()
  })
}

test "to a rival or a shopper, an offer isn't there" with scenarios {
  play(() => {
    sari = seller("sari")
    key = submitted(sari, list_item(sari, "Rice", 100_000), terms(80_000, 5, 8))
    for stranger in [seller("budi"), joined("ani")] {
      expect stranger.send(Server.offer_views.list()).is_empty()
      expect offer_for(stranger, key) fails e and e.kind is :not_found
      expect stranger.send(Server.drafting.cancel(seen_by(sari, key))) fails e
        and e.kind is :not_found
      expect drafted(stranger, key.0, terms(5, 10, 11)) fails e and e.kind is :forbidden
    }
  })
}
