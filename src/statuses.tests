// Every screen agrees on whether an offer is approved, running or over.
import calls { Edit, Seen }
import test_tabs { css, open_tab }
import server/scenarios { TestClient, move_clock }
import ../share/forecast { Terms }
import ../share/typed_terms { TypedTerms }
import ./drafting
import ./entering
import ./listings { Details }
import ./offer { OfferKey }
import ./offer_views
import ./review { Approval }
import ./sales
import ./scenes {
  approve_offer, approved, approved_entry, cancel_offer, change_details, end_offer, entered,
  list_item, march, may, offer_for, play, price_change, promo_terms, seller, send_offer_back,
  signed_in, start_promo, submission_of, submit_offer, terms, wait_past,
}

// ## An item with several entries

fn send_back(key: OfferKey) { send_offer_back(signed_in("admin"), key, "No.") }

fn entry_status(owner: TestClient) -> List<Text> {
  owner.open_tab("/shop/campaigns/1").texts(css("tbody .status"))
}

test "the screen for entering has the entry that's approved or awaiting review, or else the newest"
    with scenarios, test_tabs {
  is_second_canceled = each(true, false)
  play(() => {
    (sari, manager) = (start_promo(), signed_in("admin"))
    first = entered(sari, 1, 80_000)
    send_back(first)
    second = entered(sari, 1, 70_000)
    if is_second_canceled { cancel_offer(sari, second) } else { send_back(second) }

    expect entry_status(sari) == [if is_second_canceled { "Canceled" } else { "Sent back" }]

    submit_offer(sari, first)
    expect entry_status(sari) == ["Awaiting review"]
    approve_offer(manager, first)
    expect entry_status(sari) == ["Approved"]
  })
}

type EntryStep = revise | submit | cancel | approve | send_back
type EntryNumber = Int where 1 <= it <= 3
type EntrySteps = List<(EntryStep, EntryNumber)> where 4 <= it.size <= 16

// A step that doesn't suit its entry is refused, and changes nothing.
fn try_step(step: EntryStep, key: OfferKey, owner: TestClient, manager: TestClient) {
  shown = offer_for(owner, key)
  (proposal, seen) = (shown.proposal, Seen.of(shown.proposal))
  cheaper = Edit.of(promo_terms(proposal.terms.price), promo_terms(proposal.terms.price - 1))
  approval = Approval { proposal, details: Details { kind: :coffee, description: "" } }
  _ = match step {
    :revise => owner.post_call(Server.drafting.revise(key.0, key.1, cheaper))
    :submit => owner.post_call(Server.drafting.submit(seen))
    :cancel => owner.post_call(Server.drafting.cancel(seen))
    :approve => manager.post_call(Server.review.approve(Seen.of(approval)))
    :send_back => manager.post_call(Server.review.send_back(submission_of(proposal), "No."))
  }
}

test "it agrees with the entries' own pages, whatever is done to each" (steps: EntrySteps)
    with scenarios {
  play(() => {
    (sari, manager) = (start_promo(), signed_in("admin"))
    for _ in 0..3 { send_back(entered(sari, 1, 80_000)) }
    for (step, number) in steps {
      try_step(step, (1, number), sari, manager)
      phases = [1, 2, 3].map(n => offer_for(sari, (1, n)).proposal.phase)
      in_the_sale = phases.filter(phase => phase is :waiting | :scheduled)
      expect in_the_sale.size <= 1
      expect sari.send(Server.entering.candidates(1))[0].entry
        == (in_the_sale.first() else phases[2])
    }
  })
}

// ## A clock that's set back

test "an offer that was ended has still ended after the clock is set back"
    with scenarios, test_tabs {
  play(() => {
    owner = seller("sari")
    key = approved(owner, list_item(owner, "Kopi", 100_000), terms(75_000, 2, 9))
    wait_past(march(3))
    (sari, manager) = (signed_in("sari"), signed_in("admin"))
    end_offer(sari, key)
    move_clock(-5m)
    for (viewer, address) in [
      (sari, "/offers/1/1"),
      (sari, "/shop?show=offers"),
      (sari, "/shop/items/1"),
      (manager, "/offers/1/1"),
      (manager, "/review?show=other"),
    ] {
      tab = viewer.open_tab(address)
      expect tab.texts(css(".status")) == ["Ended"] and not tab.is_visible("End offer early")
      tab.close()
    }

    expect manager.open_tab("/review").is_visible("Running (0)")
    expect sari.open_tab("/shop").texts(css(".stats dd")).first() == "0 offers"
    expect open_tab("/items/1").texts(css(".price-tag")) == ["Rp 100.000"]

    // Nor does it hold the goods, and their change comes too late for a warning.
    change_details(sari, 1, :toys, "")
    expect offer_for(sari, key).findings.map(finding => Text(finding.title())) == ["Short history"]
  })
}

test "a campaign's page still has its running entries after the clock is set back"
    with scenarios, test_tabs {
  play(() => {
    _ = approved_entry(start_promo(), 1, 75_000)
    wait_past(may(5))
    move_clock(-5m)
    for address in ["/", "/campaigns/1"] {
      expect open_tab(address).texts(css(".item-card .discount")) == ["25% off"]
    }
  })
}

table Setback | length: Duration {
  seconds     | 30s
  minutes     | 5m
  hours       | 9h
}

type Minutes = Int where 1 <= it <= 4
type Event = end | change_price | pass(Minutes) | set_back(Setback)
type Events = List<Event> where 2 <= it.size <= 10

// Three offers of three minutes each run back to back, and the first has just opened.
test "the offer that's running is the one that shoppers see, whatever the clock does" (
  events: Events,
) with scenarios {
  play(() => {
    sari = seller("sari")
    kopi = list_item(sari, "Kopi", 100_000)
    for i in 0..3 {
      opens = march(2) + 3m * i
      _ = approved(sari, kopi, TypedTerms(Terms { price: 75_000 - i, opens, closes: opens + 3m }))
    }

    wait_past(march(2))
    for i, event in events + [:end, :set_back(:minutes)] {
      offers = sari.send(Server.offer_views.on_item(kopi))
      match event {
        // These two are refused while the clock is behind.
        :end => if offers.first_where(it => it.proposal.phase is :running) is some(running) {
          _ = sari.post_call(Server.sales.end(Seen.of(running.proposal)))
        }
        :change_price => {
          regular = sari.send(Server.listings.one(kopi)).regular.amount
          _ = sari.post_call(price_change(kopi, regular, 100_001 + i))
        }
        :pass(minutes) => scenarios.wait(1m * minutes)
        :set_back(setback) => move_clock(-setback.length)
      }

      for offer in sari.send(Server.offer_views.on_item(kopi)) {
        expect (offer.proposal.phase is :running) == (offer.listing.price == offer.sale.price)
      }
    }
  })
}
