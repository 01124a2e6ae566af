// Deciding many offers at once.
import calls { Seen }
import tasks
import test_tabs { css }
import server/scenarios { TestClient }
import ./offer { OfferKey, Phase }
import ./offer_views
import ./review { Approval, RefusedOffer }
import ./scenes {
  approval_by, approve_call, cancel_call, cancel_offer, change_details, change_terms, entered,
  entry_call, fill_desk, invited, joined, list_item, offer_for, plan, play, promo_terms, reprice,
  seller, set_up, signed_in, start_promo, submission_by, submission_of, submit_offer, submitted,
  terms,
}

fn tick(manager: TestClient, keys: [OfferKey]) -> List<Approval> {
  keys.map(key => approval_by(manager, key).value)
}

fn phases(owner: TestClient) -> List<Phase> {
  owner.send(Server.offer_views.list()).map(shown => shown.proposal.phase)
}

test "only a manager decides many at once" with scenarios {
  play(() => {
    (sari, manager) = (start_promo(), signed_in("admin"))
    key = entered(sari, 1, 80_000)
    for other in [copy sari, seller("budi"), joined("ani")] {
      for call in [
        Server.review.approve_many(tick(manager, [key])),
        Server.review.send_back_many([submission_by(manager, key).value], "No."),
      ] {
        expect other.send(call) fails e and e.kind is :forbidden
      }
    }

    expect phases(sari) == [:waiting]
  })
}

test "the earliest opening is approved first, which can change a later one's forecast"
    with scenarios {
  play(() => {
    (sari, manager) = (start_promo(), signed_in("admin"))
    keys = [entered(sari, 1, 70_000), submitted(sari, 1, terms(90_000, 62, 64))]
    expect keys.map(key => offer_for(manager, key).sale.badge()) == [30, 10]
    expect manager.send(Server.review.approve_many(tick(manager, keys))) == [
      RefusedOffer {
        offer_key: keys[0],
        reason: "Its forecast badge is now 22%, and was 30% when it was ticked.",
      },
    ]
    expect phases(sari) == [:waiting, :scheduled]
  })
}

test "each offer that has changed since it was ticked is left alone, with its own reason"
    with scenarios {
  play(() => {
    (sari, manager) = (start_promo(others: ["B", "C", "D", "E", "F"]), signed_in("admin"))
    keys = List.filled_by(6, i => entered(sari, i + 1, 80_000))
    ticked = tick(manager, keys)
    reprice(sari, 2, 100_001)
    reprice(sari, 3, 95_000)
    for key in keys[3..5] { change_terms(sari, key, promo_terms(70_000)) }
    change_details(sari, 5, :toys, "")
    change_terms(sari, keys[4], promo_terms(80_000))
    for key in keys[3..5] { submit_offer(sari, key) }
    cancel_offer(sari, keys[5])

    expect manager.send(Server.review.approve_many(ticked)).map(it => it.reason) == [
      "The item's regular price or its 30-day low changed after it was ticked.",
      "Its forecast badge is 15%, and the campaign needs 20%.",
      "Its terms or its status changed after it was ticked.",
      "The item's kind or description changed after it was ticked.",
      "There's no such offer, or its seller has withdrawn it.",
    ]
    expect phases(sari) == [:scheduled, :waiting, :waiting, :waiting, :waiting, :canceled]

    // Only the terms and the status matter to Send back.
    sent = Server.review.send_back_many(ticked.map(it => submission_of(it.proposal).value), "No.")
    expect manager.send(sent).map(it => it.offer_key.0) == [1, 4, 6]
    expect phases(sari) == [:scheduled, :sent_back, :sent_back, :waiting, :sent_back, :canceled]
  })
}

test "when two managers decide the same offers at once, each offer is decided once" with scenarios {
  play(() => {
    (sari, manager) = (start_promo(others: ["Teh", "Gula"]), signed_in("admin"))
    expect sari.send(entry_call([(1, 80_000), (2, 80_000), (3, 80_000)])) == []
    (ticked, dewi) = (tick(manager, [(1, 1), (2, 1), (3, 1)]), invited("dewi", :manager).0)
    refused = tasks.map_index(2, i => if i == 0 {
      manager.send(Server.review.approve_many(ticked[..2]))
    } else {
      dewi.send(
        Server.review.send_back_many(ticked[1..].map(it => submission_of(it.proposal).value), "No.")
      )
    })

    expect refused.flat_map(it => it).map(it => it.offer_key) == [(2, 1)]
    expect phases(sari)
      == [:scheduled, if refused[0].is_empty() { :scheduled } else { :sent_back }, :sent_back]
  })
}

// ## Many at once against one at a time

// Each of two items has an offer before the campaign, an entry, and an offer after it.
type Place = Int where 0 <= it <= 5
type Event = reprice(place: Place, steps: i8) | cancel(Place) | approve(Place)
type Events = List<Event> where it.size <= 4
type Ticks = List<Place> where it.size <= 8

fn stock_offers(owner: TestClient, campaign_id: Int) -> List<OfferKey> {
  ["Kopi", "Teh"].flat_map(name => {
    id = list_item(owner, name, 100_000)
    late = submitted(owner, id, terms(60_000, 70, 72))
    [
      late,
      entered(owner, id, 75_000, campaign_id: campaign_id),
      submitted(owner, id, terms(95_000, 62, 64)),
    ]
  })
}

fn play_out(event: Event, owner: TestClient, manager: TestClient, keys: [OfferKey]) {
  match event {
    :reprice(place, steps) => reprice(owner, keys[place].0, 100_000 + 100 * Int(steps))
    :cancel(place) => _ = owner.post_call(cancel_call(owner, keys[place]))
    :approve(place) => _ = manager.post_call(approve_call(owner, keys[place]))
  }
}

test "deciding many at once leaves a shop's offers as deciding them singly leaves its twin's" (
  ticks: Ticks,
  events: Events,
  approves: Bool,
) with scenarios {
  set_time_limit(3m)
  play(() => {
    (owners, manager, campaign_id) =
      ([seller("sari"), seller("budi")], signed_in("admin"), set_up(plan()))
    keys = owners.map(owner => stock_offers(owner, campaign_id))
    ticked = keys.map(own => tick(manager, ticks.map(place => own[place])))
    for event in events {
      for i, owner in owners { play_out(event, owner, manager, keys[i]) }
    }

    refused = manager.send(
      if approves {
        Server.review.approve_many(ticked[0])
      } else {
        Server.review.send_back_many(ticked[0].map(it => submission_of(it.proposal).value), "No.")
      }
    )

    var refused_singly = 0
    for seen in ticked[1].sorted_by(it => it.proposal.terms.opens) {
      reply = manager.post_call(
        if approves {
          Server.review.approve(Seen.of(seen))
        } else {
          Server.review.send_back(submission_of(seen.proposal), "No.")
        }
      )
      if reply.status() != 200 { refused_singly += 1 }
    }

    states = owners.map(owner => {
      owner.send(Server.offer_views.list())
        .map(it => (it.proposal.phase, it.sale.badge(), it.outgrown_badge, it.note))
    })

    expect states[0] == states[1] and refused.size == refused_singly
  })
}

// ## Through the page

const report_lines = ".report :is(p, li)"

test "of 200 ticked entries, the two that changed are listed, and the rest are approved"
    with scenarios, test_tabs {
  set_time_limit(5m)

  // After three seconds the changes have reached the screen.
  delay = each(0s, 3s)
  play(() => {
    sari = start_promo(others: List.filled_by(199, i => "Item {i + 2}"))
    expect sari.send(entry_call(List.filled_by(200, i => (i + 1, 80_000)))) == []
    tab = signed_in("admin").open_tab("/review")
    tab.click("Tick all that match")
    reprice(sari, 1, 100_001)
    cancel_offer(sari, (2, 1))
    scenarios.wait(delay)
    tab.click("Approve 200")
    expect tab.texts(css(report_lines)) == [
      "198 offers approved. 2 not approved:",
      "Kopi (Toko sari): The item's regular price or its 30-day low changed after it was ticked.",
      "Item 2 (Toko sari): There's no such offer, or its seller has withdrawn it.",
    ]
    expect phases(sari) == [Phase.waiting, :canceled][..] + List.filled(198, Phase.scheduled)
  })
}

test "a manager narrows the desk to a shop, and sends its 500 offers back with one reason"
    with scenarios, test_tabs {
  set_time_limit(5m)
  play(() => {
    (sari, budi) = (seller("sari"), seller("budi"))
    _ = fill_desk(sari, 50)
    _ = submitted(budi, list_item(budi, "Rice", 100_000), terms(80_000, 5, 8))
    tab = signed_in("admin").open_tab("/review")
    tab.click("Tick all that match")
    tab.type(css("select", showing: "All shops"), "Toko sari")
    expect tab.count(css(".batch-bar")) == 0 and tab.is_visible("To review (500)")
    tab.click("Tick all that match")
    tab.click("Send back 500")
    expect tab.is_visible("Tell the seller why, in up to 400 characters.")
    tab.type("Reason for sending them back", "Too many.")
    tab.click("Send back 500")
    expect tab.texts(css(report_lines)) == ["500 offers sent back."]
    expect sari.send(Server.offer_views.list())
        .count(it => it.proposal.phase is :sent_back and it.note == "Too many.")
      == 500
    expect phases(budi) == [:waiting]
  })
}

test "a manager narrows the desk to a campaign, reads the goods, and ticks those with no flag"
    with scenarios, test_tabs {
  play(() => {
    sari = start_promo(others: ["Teh", "Gula", "Beras"])
    change_details(sari, 1, :coffee, "Gayo beans, 250 g")
    expect sari.send(entry_call([(1, 70_000), (2, 80_000), (3, 80_000)])) == []
    _ = submitted(sari, 4, promo_terms(80_000))
    reprice(sari, 2, 95_000)
    tab = signed_in("admin").open_tab("/review")
    tab.type("Campaign", "Promo 5.5 (5 May 2027)")
    expect tab.texts(css("tbody td"))[..8] == [
      "Kopi Coffee & tea Gayo beans, 250 g",
      "Toko sari Promo 5.5",
      "5 May 2027, 00:00 WIB to 8 May 2027, 00:00 WIB",
      "Rp 100.000",
      "Rp 100.000",
      "Rp 70.000",
      "30% off",
      "Awaiting review",
    ]
    tab.click("Tick all that match")
    expect tab.is_visible("Approve 3")
    tab.click("Tick all with no flag")
    tab.click("Tick Gula, offer 1 from Toko sari")
    tab.click("Approve 1")
    expect phases(sari) == [:scheduled, :waiting, :waiting, :waiting]

    // A search narrows what's ticked too, and an approval can be taken back.
    tab.type("Search", "gula")
    scenarios.wait(2s)
    tab.click("Tick all that match")
    tab.click("Approve 1")
    tab.click("Upcoming (2)")
    tab.click("Tick Kopi, offer 1 from Toko sari")
    tab.type("Reason for sending them back", "No.")
    tab.click("Send back 1")
    expect phases(sari) == [:sent_back, :waiting, :scheduled, :waiting]
  })
}

test "an offer that leaves the screen and comes back is judged by what was ticked"
    with scenarios, test_tabs {
  play(() => {
    sari = start_promo()
    key = entered(sari, 1, 80_000)
    tab = signed_in("admin").open_tab("/review")
    tab.click("Tick Kopi, offer 1 from Toko sari")
    change_terms(sari, key, promo_terms(70_000))
    scenarios.wait(5s)
    expect tab.is_visible("That includes 1 no longer in this list.")
    change_details(sari, 1, :coffee, "Empty bag only")
    change_terms(sari, key, promo_terms(80_000))
    submit_offer(sari, key)
    scenarios.wait(5s)
    tab.click("Approve 1")
    expect tab.has_text(css(".report"), "kind or description changed")
      and phases(sari) == [:waiting]
  })
}
