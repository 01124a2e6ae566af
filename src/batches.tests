// Deciding many offers at once.
import calls { Seen }
import tasks
import server/scenarios { TestClient }
import ./account { joined, signed_in }
import ./campaigns { plan, set_up }
import ./drafting { change_terms, offer_for, seen_by, submitted, terms }
import ./entering { entered, entry_call, promo_terms, start_promo }
import ./listings { change_details, list_item, reprice }
import ./main { play }
import ./offer { OfferKey, Phase }
import ./offer_views
import ./people { invited }
import ./review { Approval, RefusedOffer, approval_by, submission_by, submission_of }
import ./shops { seller }

fn tick(manager: TestClient, keys: [OfferKey]) -> List<Approval> {
  keys.map(key => approval_by(manager, key).value)
}

fn phases(owner: TestClient) -> List<Phase> {
  owner.send(Server.offer_views.list()).map(shown => shown.proposal.phase)
}

test "only a manager decides many at once" with scenarios {
  play(() => {
    (sari, manager) = (start_promo(), signed_in("admin"))
    key = entered(sari, 1, 80_000)
    for other in [copy sari, seller("budi"), joined("ani")] {
      for call in [
        Server.review.approve_many(tick(manager, [key])),
        Server.review.send_back_many([submission_by(manager, key).value], "No."),
      ] {
        expect other.send(call) fails e and e.kind is :forbidden
      }
    }

    expect phases(sari) == [:waiting]
  })
}

test "the earliest opening is approved first, which can change a later one's forecast"
    with scenarios {
  play(() => {
    (sari, manager) = (start_promo(), signed_in("admin"))
    keys = [entered(sari, 1, 70_000), submitted(sari, 1, terms(90_000, 62, 64))]
    expect keys.map(key => offer_for(manager, key).sale.badge()) == [30, 10]
    expect manager.send(Server.review.approve_many(tick(manager, keys))) == [
      RefusedOffer {
        offer_key: keys[0],
        reason: "Its forecast badge is now 22%, and was 30% when it was ticked.",
      },
    ]
    expect phases(sari) == [:waiting, :scheduled]
  })
}

test "each offer that has changed since it was ticked is left alone, with its own reason"
    with scenarios {
  play(() => {
    (sari, manager) = (start_promo(others: ["B", "C", "D", "E", "F"]), signed_in("admin"))
    keys = List.filled_by(6, i => entered(sari, i + 1, 80_000))
    ticked = tick(manager, keys)
    reprice(sari, 2, 100_001)
    reprice(sari, 3, 95_000)
    for key in keys[3..5] { change_terms(sari, key, promo_terms(70_000)) }
    change_details(sari, 5, :toys, "")
    change_terms(sari, keys[4], promo_terms(80_000))
    for key in keys[3..5] { sari.send(Server.drafting.submit(seen_by(sari, key))) }
    sari.send(Server.drafting.cancel(seen_by(sari, keys[5])))

    expect manager.send(Server.review.approve_many(ticked)).map(it => it.reason) == [
      "The item's regular price or its 30-day low changed after it was ticked.",
      "Its forecast badge is 15%, and the campaign needs 20%.",
      "Its terms or its status changed after it was ticked.",
      "The item's kind or description changed after it was ticked.",
      "There's no such offer, or its seller has withdrawn it.",
    ]
    expect phases(sari) == [:scheduled, :waiting, :waiting, :waiting, :waiting, :canceled]

    // Only the terms and the status matter to Send back.
    sent = Server.review.send_back_many(ticked.map(it => submission_of(it.proposal).value), "No.")
    expect manager.send(sent).map(it => it.offer_key.0) == [1, 4, 6]
    expect phases(sari) == [:scheduled, :sent_back, :sent_back, :waiting, :sent_back, :canceled]
  })
}

test "when two managers decide the same offers at once, each offer is decided once" with scenarios {
  play(() => {
    (sari, manager) = (start_promo(others: ["Teh", "Gula"]), signed_in("admin"))
    expect sari.send(entry_call([(1, 80_000), (2, 80_000), (3, 80_000)])) == []
    (ticked, dewi) = (tick(manager, [(1, 1), (2, 1), (3, 1)]), invited("dewi", :manager).0)
    refused = tasks.map_index(2, i => if i == 0 {
      manager.send(Server.review.approve_many(ticked[..2]))
    } else {
      dewi.send(
        Server.review.send_back_many(ticked[1..].map(it => submission_of(it.proposal).value), "No.")
      )
    })

    expect refused.flat_map(it => it).map(it => it.offer_key) == [(2, 1)]
    expect phases(sari)
      == [:scheduled, if refused[0].is_empty() { :scheduled } else { :sent_back }, :sent_back]
  })
}

// ## Many at once against one at a time

// Each of two items has an offer before the campaign, an entry, and an offer after it.
type Place = Int where 0 <= it <= 5
type Event = reprice(place: Place, steps: i8) | cancel(Place) | approve(Place)
type Events = List<Event> where it.size <= 4
type Ticks = List<Place> where it.size <= 8

fn stock_offers(owner: TestClient, campaign_id: Int) -> List<OfferKey> {
  ["Kopi", "Teh"].flat_map(name => {
    id = list_item(owner, name, 100_000)
    late = submitted(owner, id, terms(60_000, 70, 72))
    [
      late,
      entered(owner, id, 75_000, campaign_id: campaign_id),
      submitted(owner, id, terms(95_000, 62, 64)),
    ]
  })
}

fn play_out(event: Event, owner: TestClient, manager: TestClient, keys: [OfferKey]) {
  match event {
    :reprice(place, steps) => reprice(owner, keys[place].0, 100_000 + 100 * Int(steps))
    :cancel(place) => _ = owner.post_call(Server.drafting.cancel(seen_by(owner, keys[place])))
    :approve(place) => _ = manager.post_call(Server.review.approve(approval_by(owner, keys[place])))
  }
}

test "deciding many at once leaves a shop's offers as deciding them singly leaves its twin's" (
  ticks: Ticks,
  events: Events,
  approves: Bool,
) with scenarios {
  set_time_limit(3m)
  play(() => {
    (owners, manager, campaign_id) =
      ([seller("sari"), seller("budi")], signed_in("admin"), set_up(plan()))
    keys = owners.map(owner => stock_offers(owner, campaign_id))
    ticked = keys.map(own => tick(manager, ticks.map(place => own[place])))
    for event in events {
      for i, owner in owners { play_out(event, owner, manager, keys[i]) }
    }

    refused = manager.send(
      if approves {
        Server.review.approve_many(ticked[0])
      } else {
        Server.review.send_back_many(ticked[0].map(it => submission_of(it.proposal).value), "No.")
      }
    )

    var refused_singly = 0
    for seen in ticked[1].sorted_by(it => it.proposal.terms.opens) {
      reply = manager.post_call(
        if approves {
          Server.review.approve(Seen.of(seen))
        } else {
          Server.review.send_back(submission_of(seen.proposal), "No.")
        }
      )
      if reply.status() != 200 { refused_singly += 1 }
    }

    states = owners.map(owner => {
      owner.send(Server.offer_views.list())
        .map(it => (it.proposal.phase, it.sale.badge(), it.outgrown_badge, it.note))
    })

    expect states[0] == states[1] and refused.size == refused_singly
  })
}
