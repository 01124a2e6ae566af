// The proofs cover the two public queries. These scenes cover every route: each is played with a
// secret and without it, and fails if an outsider is sent anything different.
import calls { Edit, Seen }
import server/scenarios { TestClient, anonymous }
import server/two_worlds
import ./account { joined, signed_in }
import ./drafting { change_terms, seen_by, submitted, terms }
import ./listings { list_item }
import ./main { play }
import ./offer_views { Proposal }
import ./review
import ./sales
import ./shops { seller }
import ./watchlist

// These are the calls whose arguments `two_worlds` can't make up.
pub fn guess_at_offers(outsider: TestClient, item_id: Int) {
  guess = terms(80_000, 5, 8)
  _ = outsider.post_call(Server.drafting.add(item_id, guess))
  _ = outsider.post_call(Server.drafting.revise(item_id, 1, Edit.of(guess, guess)))

  seen = Seen.of(Proposal {
    item_id,
    number: 1,
    terms: guess.terms(),
    phase: :scheduled,
    regular: 100_000,
    lowest_before: 100_000,
  })

  _ = outsider.post_call(Server.review.approve(seen))
  _ = outsider.post_call(Server.review.send_back(seen, "No."))
  _ = outsider.post_call(Server.sales.end(seen))
}

// A rival also makes an item and an offer of their own, to look for a gap in the ids.
fn probe(rival: TestClient, item_id: Int) {
  guess_at_offers(rival, item_id)
  own = submitted(rival, list_item(rival, "Coffee", 90_000), terms(80_000, 5, 8))
  change_terms(rival, own, terms(70_000, 5, 8))
}

test "no shopper or rival can tell that a seller has drafted an offer" with scenarios {
  set_time_limit(5m)
  two_worlds.run(play, worlds => {
    (sari, budi, ani) = (seller("sari"), seller("budi"), joined("ani"))
    rice = list_item(sari, "Rice", 100_000)
    ani.send(Server.watchlist.add(rice))
    _ = worlds.secretly(owner: sari, outsiders: [budi, ani, anonymous()], () => {
      sari.post_call(Server.drafting.add(rice, terms(80_000, 5, 8)))
    })

    probe(budi, rice)
  })
}

test "no shopper or rival can tell that an approved offer is about to open" with scenarios {
  set_time_limit(5m)
  two_worlds.run(play, worlds => {
    (sari, budi, ani, manager) = (seller("sari"), seller("budi"), joined("ani"), signed_in("admin"))
    rice = list_item(sari, "Rice", 100_000)
    ani.send(Server.watchlist.add(rice))
    _ = worlds.secretly(owner: sari, outsiders: [budi, ani, anonymous()], () => {
      key = submitted(sari, rice, terms(80_000, 2, 8))
      manager.post_call(Server.review.approve(seen_by(manager, key)))
    })

    scenarios.wait(7h)
    probe(budi, rice)
  })
}

test "nobody can tell what a shopper is watching" with scenarios {
  set_time_limit(5m)
  two_worlds.run(play, worlds => {
    (sari, ani) = (seller("sari"), joined("ani"))
    rice = list_item(sari, "Rice", 100_000)
    _ = worlds.secretly(owner: ani, outsiders: [sari, anonymous()], () => {
      ani.post_call(Server.watchlist.add(rice))
    })

    guess_at_offers(sari, rice)
  })
}
