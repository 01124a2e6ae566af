// The proofs cover the routes that they list. These scenes cover every route: each is played with a
// secret and without it, and fails if an outsider is sent anything different.
import calls { Edit, Seen }
import server/scenarios { TestClient, anonymous }
import server/two_worlds
import ./entering { TickedItem }
import ./offer { Phase }
import ./offer_views { Proposal }
import ./scenes {
  approval_of, approve_call, approved, approved_entry, cancel_call, cancel_offer, change_terms,
  drafted, drop_campaign, entry_call, guess_at_offers, guessed, joined, list_item, march, plan,
  play, promo_terms, reprice, seller, send_offer_back, set_up, signed_in, submitted, terms,
  try_every_step, wait_past,
}
import ./watchlist

// A rival also makes an item and an offer of their own, to look for a gap in the ids.
fn probe(rival: TestClient, item_id: Int) {
  guess_at_offers(rival, item_id)
  own = submitted(rival, list_item(rival, "Coffee", 90_000), terms(80_000, 5, 8))
  change_terms(rival, own, terms(70_000, 5, 8))
}

test "no shopper or rival can tell that a seller has drafted an offer" with scenarios {
  set_time_limit(5m)
  two_worlds.run(play, worlds => {
    (sari, budi, ani) = (seller("sari"), seller("budi"), joined("ani"))
    rice = list_item(sari, "Rice", 100_000)
    ani.send(Server.watchlist.add(rice))
    _ = worlds.secretly(owner: sari, outsiders: [budi, ani, anonymous()], () => {
      sari.post_call(Server.drafting.add(rice, terms(80_000, 5, 8)))
    })

    probe(budi, rice)
  })
}

test "no shopper or rival can tell that an approved offer is about to open" with scenarios {
  set_time_limit(5m)
  two_worlds.run(play, worlds => {
    (sari, budi, ani, manager) = (seller("sari"), seller("budi"), joined("ani"), signed_in("admin"))
    rice = list_item(sari, "Rice", 100_000)
    ani.send(Server.watchlist.add(rice))
    _ = worlds.secretly(owner: sari, outsiders: [budi, ani, anonymous()], () => {
      key = submitted(sari, rice, terms(80_000, 2, 8))
      manager.post_call(approve_call(manager, key))
    })

    scenarios.wait(7h)
    probe(budi, rice)
  })
}

test "an exact guess tells nothing of an offer at any step, behind one that's running"
    with scenarios {
  set_time_limit(20m)
  two_worlds.run(play, worlds => {
    (sari, budi, ani, manager) = (seller("sari"), seller("budi"), joined("ani"), signed_in("admin"))
    rice = list_item(sari, "Rice", 100_000)
    ani.send(Server.watchlist.add(rice))
    running = approved(sari, rice, terms(90_000, 2, 4))
    wait_past(march(2))

    later = terms(80_000, 5, 8)
    var guesses: List<Proposal> = [guessed(running, terms(90_000, 2, 4), :running)]
    for i, phase in [Phase.canceled, :sent_back, :draft, :waiting] {
      guesses.push(guessed((rice, i + 2), later, phase, lowest_before: 90_000))
    }

    guesses.push(guessed((rice, 6), terms(70_000, 8, 9), :scheduled, lowest_before: 90_000))
    _ = worlds.secretly(owner: sari, outsiders: [budi, ani, anonymous()], () => {
      cancel_offer(sari, drafted(sari, rice, later))
      send_offer_back(manager, submitted(sari, rice, later), "No.")
      change_terms(sari, submitted(sari, rice, terms(85_000, 5, 8)), later)
      _ = submitted(sari, rice, later)
      last = submitted(sari, rice, terms(70_000, 8, 9))
      reply = manager.post_call(approve_call(manager, last))
      expect sari.send(Server.offer_views.list()).map(shown => shown.proposal) == guesses
      reply
    })

    for outsider in [budi, ani, anonymous()] {
      for guess in guesses { try_every_step(outsider, guess) }
    }
  })
}

test "an offer that lapses leaves no trace" with scenarios {
  set_time_limit(5m)
  two_worlds.run(play, worlds => {
    (sari, budi, manager) = (seller("sari"), seller("budi"), signed_in("admin"))
    rice = list_item(sari, "Rice", 200_000)
    _ = worlds.secretly(owner: sari, outsiders: [budi, anonymous()], () => {
      key = submitted(sari, rice, terms(150_000, 2, 8))
      manager.post_call(approve_call(manager, key))
    })

    reprice(sari, rice, 100_000)
    wait_past(march(2))
    try_every_step(budi, guessed((rice, 1), terms(150_000, 2, 8), :missed))
  })
}

test "an offer that goes back for review leaves no trace" with scenarios {
  set_time_limit(5m)
  two_worlds.run(play, worlds => {
    (sari, budi) = (seller("sari"), seller("budi"))
    rice = list_item(sari, "Rice", 100_000)
    _ = worlds.secretly(owner: sari, outsiders: [budi, anonymous()], () => {
      first = approved(sari, rice, terms(80_000, 2, 3))
      _ = approved(sari, rice, terms(72_000, 3, 8))
      sari.post_call(cancel_call(sari, first))
    })

    wait_past(march(3))
    try_every_step(budi, guessed((rice, 2), terms(72_000, 3, 8), :waiting))
  })
}

test "no shopper or rival can tell that a campaign has entries, or had any" with scenarios {
  set_time_limit(5m)
  two_worlds.run(play, worlds => {
    (sari, budi, ani) = (seller("sari"), seller("budi"), joined("ani"))
    (rice, tea) = (list_item(sari, "Rice", 100_000), list_item(budi, "Tea", 100_000))
    (_, dropped) =
      (set_up(plan()), set_up(plan(name: "Dropped", opens: march(70), closes: march(71))))
    _ = worlds.secretly(owner: sari, outsiders: [budi, ani, anonymous()], () => {
      _ = approved_entry(sari, rice, 80_000)
      sari.post_call(entry_call([(rice, 50_000)], campaign_id: dropped))
    })

    drop_campaign(dropped)
    _ = budi.send(entry_call([(rice, 80_000), (tea, 80_000)]))
    try_every_step(budi, guessed((rice, 1), promo_terms(80_000), :scheduled))
  })
}

// All that a visitor and a rival are sent about the campaign.
fn seen_by_outsiders() -> List<Text> {
  [anonymous(), signed_in("budi")].flat_map(outsider => [
    outsider.post_call(Server.market.announced()).body,
    outsider.post_call(Server.market.one_campaign(1)).body,
    outsider.post_call(Server.market.browse(Filter {})).body,
    outsider.post_call(Server.market.browse(Filter { campaign_id: 1 })).body,
    outsider.post_call(Server.market.item(1)).body,
    outsider.post_call(Server.entering.candidates(1)).body,
    outsider.post_call(Server.offer_views.list()).body,
  ])
}

test "outsiders are sent the same with 200 approved entries as with none" with scenarios {
  set_time_limit(3m)
  play(() => {
    sari = seller("sari")
    ids = List.filled_by(200, i => list_item(sari, "Item {i}", 100_000))
    _ = list_item(seller("budi"), "Tea", 100_000)
    _ = set_up(plan(deadline: march(66)))
    wait_past(march(65))
    with_none = seen_by_outsiders()
    manager = signed_in("admin")
    expect signed_in("sari").send(entry_call(ids.map(id => (id, 80_000)))) == []
    ticked = manager.send(Server.review.list()).offers.map(it => approval_of(it.proposal).value)
    expect ticked.size == 200 and manager.send(Server.review.approve_many(ticked)) == []
    expect seen_by_outsiders() == with_none
  })
}

test "nobody can tell what a shopper is watching" with scenarios {
  set_time_limit(5m)
  two_worlds.run(play, worlds => {
    (sari, ani) = (seller("sari"), joined("ani"))
    rice = list_item(sari, "Rice", 100_000)
    _ = worlds.secretly(owner: ani, outsiders: [sari, anonymous()], () => {
      ani.post_call(Server.watchlist.add(rice))
    })

    guess_at_offers(sari, rice)
  })
}
