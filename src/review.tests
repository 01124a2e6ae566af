import tasks
import test_tabs { css }
import server/scenarios { TestClient }
import ../share/typed_terms { TypedTerms }
import ./account { signed_in }
import ./drafting { change_terms, march, offer_for, seen_by, submitted, terms }
import ./listings { list_item, reprice }
import ./main { play }
import ./offer { OfferKey }
import ./people { invited }
import ./sales { wait_past }
import ./shops { seller }

pub fn approved(owner: TestClient, item_id: Int, typed: TypedTerms) -> OfferKey {
  (key, manager) = (submitted(owner, item_id, typed), signed_in("admin"))
  manager.send(Server.review.approve(seen_by(manager, key)))
  key
}

test "neither its seller nor a rival can decide on an offer" with scenarios {
  play(() => {
    (sari, budi) = (seller("sari"), seller("budi"))
    seen = seen_by(sari, submitted(sari, list_item(sari, "Rice", 100_000), terms(80_000, 5, 8)))
    for decision in [Server.review.approve(seen), Server.review.send_back(seen, "No.")] {
      expect sari.send(decision) fails e and e.message == "Only a campaign manager can do that."
      expect budi.send(decision) fails e and e.kind is :not_found
    }
  })
}

test "an offer isn't approved if its terms or its item's price changed after it was seen"
    with scenarios {
  play(() => {
    (sari, manager) = (seller("sari"), signed_in("admin"))
    key = submitted(sari, list_item(sari, "Rice", 100_000), terms(80_000, 5, 8))
    seen = seen_by(manager, key)
    if each(true, false) {
      reprice(sari, key.0, 200_000)
    } else {
      change_terms(sari, key, terms(99_000, 5, 8))
      sari.send(Server.drafting.submit(seen_by(sari, key)))
    }

    expect manager.send(Server.review.approve(seen)) fails e and e.code == "changed_elsewhere"
  })
}

test "when an approval races with new terms, the new terms are never approved" with scenarios {
  play(() => {
    (sari, manager) = (seller("sari"), signed_in("admin"))
    key = submitted(sari, list_item(sari, "Rice", 100_000), terms(80_000, 5, 8))
    change = calls.Edit.of(terms(80_000, 5, 8), terms(99_000, 5, 8))
    racing = [
      manager.new_call(Server.review.approve(seen_by(manager, key))),
      sari.new_call(Server.drafting.revise(key.0, key.1, change)),
    ]
    _ = simulate(only: [], () => tasks.map_index(racing.size, i => racing[i].send()))
    expect offer_for(sari, key).proposal.phase is :draft
  })
}

// ## Through the page

test "a manager sees a raised price flagged, approves the offer, and later ends it"
    with scenarios, test_tabs {
  play(() => {
    sari = seller("sari")
    rice = list_item(sari, "Rice", 100_000)
    reprice(sari, rice, 160_000)
    _ = submitted(sari, rice, terms(80_000, 2, 8))
    expect sari.open_tab("/review").is_visible("Only a campaign manager can do that.")

    dewi = invited("dewi", :manager).0
    tab = dewi.open_tab("/review")
    expect tab.texts(css("tbody td"))[..5]
      == ["Rice", "Toko sari", "2 Mar 2027", "Rp 80.000", "20% off"]
    expect tab.texts(css(".flags .badge")) == ["Price raised", "Short history"]
    tab.click("Rice")
    expect tab.texts(css(".terms dd"))
      == ["Rp 80.000", "2 Mar 2027, 00:00 WIB", "8 Mar 2027, 00:00 WIB"]
    expect tab.texts(css("main button")) == ["Approve", "Send back"]
    tab.click("Approve")
    expect tab.texts(css("[role=tab]"))
      == ["To review (0)", "Upcoming (1)", "Running (0)", "Closed or sent back (0)"]
    tab.close()

    wait_past(march(2))
    expect sari.open_tab("/shop").texts(css("tbody td"))
      == ["Rice", "Rp 80.000", "Rp 160.000", "Rp 80.000"]
    later = dewi.open_tab("/review?show=running")
    later.click("Rice")
    later.click("End offer early")
    later.click("End it")
    expect later.is_visible("Ended") and later.texts(css(".price-tag")) == ["Rp 160.000"]
    expect later.texts(css(".terms dd")).last() == "2 Mar 2027, 00:00 WIB"
    expect later.texts(css(".sum dd")) == ["Rp 100.000", "Rp 80.000", "Rp 20.000", "20% off"]
  })
}

test "sending an offer back takes a reason, which the seller reads" with scenarios, test_tabs {
  play(() => {
    sari = seller("sari")
    _ = submitted(sari, list_item(sari, "Rice", 100_000), terms(99_500, 5, 8))
    desk = signed_in("admin").open_tab("/offers/1/1")
    desk.click("Send back")
    expect desk.is_visible("Tell the seller why, in up to 400 characters.")
    desk.type("Reason for sending it back", "Can you go lower?")
    desk.click("Send back")

    shop = sari.open_tab("/offers/1/1")
    expect shop.is_visible("Sent back") and shop.is_visible("Can you go lower?")
    shop.click("Cancel offer")
    shop.click("Cancel it")
    expect shop.is_visible("Canceled") and shop.count(css("main button")) == 0
  })
}

test "Approve is stopped once if the offer changed while it was on the screen"
    with scenarios, test_tabs {
  play(() => {
    sari = seller("sari")
    key = submitted(sari, list_item(sari, "Rice", 100_000), terms(80_000, 5, 8))
    tab = signed_in("admin").open_tab("/offers/1/1")
    reprice(sari, key.0, 85_000)
    scenarios.wait(3s)
    tab.click("Approve")
    expect tab.has_text(css("body"), "has changed since") and tab.is_visible("5% off")
    expect offer_for(sari, key).proposal.phase is :waiting
  })
}

test "the desk says when an offer that was approved late really opened" with scenarios, test_tabs {
  play(() => {
    (sari, manager) = (seller("sari"), signed_in("admin"))
    key = submitted(sari, list_item(sari, "Rice", 100_000), terms(80_000, 2, 9))
    wait_past(march(5))
    manager.send(Server.review.approve(seen_by(manager, key)))
    scenarios.wait(3s)
    expect manager.open_tab("/review?show=running").texts(css("tbody td"))[2] == "5 Mar 2027"
  })
}

test "searching a table of offers finds whatever a row says" with scenarios, test_tabs {
  play(() => {
    sari = seller("sari")
    rice = list_item(sari, "Rice", 100_000)
    reprice(sari, rice, 160_000)
    _ = submitted(sari, rice, terms(80_000, each(5, 32), 35))

    // Day 32 is 1 April in WIB, and still March on this device.
    tab = signed_in("admin").open_tab("/review")
    said = tab.texts(css("tbody td")).filter(cell => not cell.is_blank())
    expect said.has("Awaiting review")
    for words in said {
      tab.type("Search", words)
      scenarios.wait(2s)
      expect (copy words, tab.count(css("tbody .status"))) == (copy words, 1)
    }
  })
}
