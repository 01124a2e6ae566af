import tasks
import test_tabs { css, open_blank_tab }
import server/scenarios { TestClient }
import ./listings
import ./offer_views { ShownOffer }
import ./scenes {
  approve_offer, approved, cancel_call, cancel_offer, change_terms, drafted, fill_desk, joined,
  list_item, march, offer_for, play, reprice, seen_by, seller, sign_in_by_form, signed_in,
  submit_offer, submitted, terms, wait_past,
}

test "terms that make no sense are refused, with the reason" with scenarios {
  play(() => {
    sari = seller("sari")
    rice = list_item(sari, "Rice", 100_000)
    key = drafted(sari, rice, terms(99_999, 2, 32))
    for (typed, reason) in [
      (terms(100_000, 5, 8), "below the regular price, Rp 100.000"),
      (terms(80_000, 1, 8), "already passed"),
      (terms(80_000, 400, 401), "within a year"),
      (terms(80_000, 5, 5), "close after it opens"),
      (terms(80_000, 5, 36), "up to 30 days"),
    ] {
      expect drafted(sari, rice, typed) fails e and e.message.contains(reason)
      expect change_terms(sari, key, typed) fails e and e.message.contains(reason)
    }
  })
}

test "a draft that has gone stale can't be submitted" with scenarios {
  play(() => {
    sari = seller("sari")
    rice = list_item(sari, "Rice", 100_000)
    (early, late) =
      (drafted(sari, rice, terms(70_000, 2, 8)), drafted(sari, rice, terms(90_000, 9, 12)))
    reprice(sari, rice, 85_000)
    scenarios.wait(9h)
    expect submit_offer(sari, early) fails e and e.message.contains("already passed")
    expect submit_offer(sari, late) fails e and e.message.contains("Rp 85.000")
  })
}

test "submitted offers can meet but not overlap, and canceling one frees its time" with scenarios {
  play(() => {
    sari = seller("sari")
    rice = list_item(sari, "Rice", 100_000)
    first = submitted(sari, rice, terms(80_000, 5, 8))
    _ = submitted(sari, rice, terms(70_000, 8, 9))
    _ = submitted(sari, rice, terms(70_000, 4, 5))
    expect submitted(sari, rice, terms(60_000, 6, 7)) fails e
      and e.message.contains("overlaps this item's offer from 5 Mar 2027, 00:00 WIB")
    cancel_offer(sari, first)
    _ = submitted(sari, rice, terms(60_000, 6, 7))
  })
}

test "a manager sees an offer only while it's submitted" with scenarios {
  play(() => {
    (sari, manager) = (seller("sari"), signed_in("admin"))
    key = drafted(sari, list_item(sari, "Rice", 100_000), terms(80_000, 5, 8))
    expect offer_for(manager, key) fails e and e.kind is :not_found
    submit_offer(sari, key)
    expect manager.send(Server.offer_views.list()).size == 1
    expect change_terms(manager, key, terms(5, 5, 8)) fails e and e.kind is :forbidden
    expect cancel_offer(manager, key) fails e and e.kind is :forbidden
    change_terms(sari, key, terms(90_000, 5, 8))
    expect manager.send(Server.offer_views.list()).is_empty()
  })
}

test "to a rival or a shopper, an offer isn't there" with scenarios {
  play(() => {
    sari = seller("sari")
    key = submitted(sari, list_item(sari, "Rice", 100_000), terms(80_000, 5, 8))
    for stranger in [seller("budi"), joined("ani")] {
      expect stranger.send(Server.offer_views.list()).is_empty()
      expect offer_for(stranger, key) fails e and e.kind is :not_found
      expect stranger.send(cancel_call(sari, key)) fails e and e.kind is :not_found
      expect drafted(stranger, key.0, terms(5, 10, 11)) fails e and e.kind is :forbidden
    }
  })
}

test "a shop with 500 offers awaiting review can't submit another, until one is decided"
    with scenarios, test_tabs {
  set_time_limit(3m)
  play(() => {
    (sari, budi, manager) = (seller("sari"), seller("budi"), signed_in("admin"))
    waiting = fill_desk(sari, 50)
    key = drafted(sari, list_item(sari, "Rice", 100_000), terms(80_000, 5, 8))
    tab = sari.open_tab("/offers/{key.0}/{key.1}")
    tab.click("Submit for review")
    expect offer_for(sari, key).proposal.phase is :draft
    expect tab.screen().contains("up to 500 offers awaiting review")
    _ = submitted(budi, list_item(budi, "Rice", 100_000), terms(80_000, 5, 8))

    approve_offer(manager, waiting[0])
    tab.click("Submit for review")
    expect offer_for(sari, key).proposal.phase is :waiting
  })
}

test "an offer stops counting when it's canceled or closes, and only one submission gets its place"
    with scenarios {
  set_time_limit(3m)
  play(() => {
    sari = seller("sari")
    waiting = fill_desk(sari, 50)
    rice = list_item(sari, "Rice", 100_000)
    drafts = List.filled_by(5, i => drafted(sari, rice, terms(80_000, 5 + i, 6 + i)))
    cancel_offer(sari, waiting[0])
    racing = drafts[..3].map(key => sari.new_call(Server.drafting.submit(seen_by(sari, key))))
    replies = tasks.map_index(racing.size, i => racing[i].send())
    expect replies.map(reply => reply.status()).sorted() == [200, 400, 400]

    // Each of these frees more places.
    if each(true, false) {
      sari.send(Server.listings.retire(waiting[1].0))
    } else {
      wait_past(march(3))
    }

    for key in drafts[3..] { submit_offer(sari, key) }
  })
}

// ## Through the page

test "a seller sees the badge as they type, and then submits the offer" with scenarios, test_tabs {
  play(() => {
    sari = seller("sari")
    _ = approved(sari, list_item(sari, "Rice", 100_000), terms(80_000, 10, 12))

    // Her device is two hours ahead of WIB.
    tab = open_blank_tab()
    tab.set_time_zone("Asia/Jayapura")
    tab.visit("/shop/items/1")
    sign_in_by_form(tab, "sari", "a-password")
    tab.click("Draft an offer")
    expect tab.value("Opens (WIB)") == "2027-03-02T00:00"
    tab.type("Offer price (Rp)", "100.000")
    tab.click("Save draft")
    expect tab.has_text(css("form"), "has to be below the regular price, Rp 100.000.")

    tab.type("Offer price (Rp)", "60.000")
    expect tab.texts(css(".sum dd"))
      == ["Rp 100.000", "Rp 60.000", "Rp 40.000", "40% off New listing"]

    // By then, shoppers will have seen the offer that's already approved.
    tab.type("Opens (WIB)", "2027-03-20T09:30")
    tab.type("Closes (WIB)", "2027-03-21T21:00")
    after_the_other: List<Text> = ["Rp 80.000", "Rp 60.000", "Rp 20.000", "25% off New listing"]
    expect tab.texts(css(".sum dd")) == after_the_other
    tab.click("Save draft")
    expect tab.texts(css(".sum dd")) == after_the_other and tab.is_visible("20 Mar 2027, 09:30 WIB")

    tab.click("Submit for review")
    tab.click("My shop")
    expect tab.texts(css(".stats dd")) == ["0 offers", "1 offer", "1 offer", "0 offers"]
    tab.click("Offers")
    expect tab.texts(css("tbody .status")) == ["Awaiting review", "Approved"]
    expect tab.texts(css("tbody .discount")) == ["25% off", "20% off"]
  })
}

test "an earlier offer that isn't approved doesn't count in a forecast" with scenarios, test_tabs {
  play(() => {
    sari = seller("sari")
    rice = list_item(sari, "Rice", 100_000)
    _ = drafted(sari, rice, terms(50_000, 3, 4))
    _ = submitted(sari, rice, terms(60_000, 5, 6))
    _ = drafted(sari, rice, terms(80_000, 10, 12))
    expect sari.open_tab(each("/offers/1/3", "/offers/1/3/edit")).is_visible("20% off")
  })
}

test "editing an approved offer takes away its approval" with scenarios, test_tabs {
  play(() => {
    sari = seller("sari")
    _ = approved(sari, list_item(sari, "Rice", 100_000), terms(80_000, 10, 12))
    tab = sari.open_tab("/offers/1/1")
    tab.click("Edit offer")
    tab.click("Save draft")
    expect tab.is_visible("Approved")

    // The offer isn't measured against its own earlier terms.
    tab.click("Edit offer")
    tab.type("Opens (WIB)", "2027-03-11T00:00")
    expect tab.is_visible("20% off")
    tab.click("Save draft")
    expect tab.is_visible("Draft") and tab.is_visible("Submit for review")
  })
}

test "a seller is warned if a new price would keep an offer from opening"
    with scenarios, test_tabs {
  play(() => {
    sari = seller("sari")
    key = approved(sari, list_item(sari, "Rice", 100_000), terms(80_000, 10, 12))
    reprice(sari, key.0, 80_000)
    expect sari.open_tab("/offers/1/1")
      .is_visible("It can't open while the regular price is Rp 80.000.")
  })
}

test "the editor survives extreme prices and dates" with scenarios, test_tabs {
  play(() => {
    sari = seller("sari")
    tab = sari.open_tab("/shop/items/{list_item(sari, "Rice", each(1, 100_000_000_000))}/new-offer")
    tab.type("Offer price (Rp)", "1")
    tab.type("Opens (WIB)", each("0001-01-01T00:00", "9999-12-30T00:00"))
    tab.type("Closes (WIB)", "9999-12-31T23:59")
    expect tab.count(css(".block")) > 0
    tab.click("Save draft")
    expect tab.count(css(".field-error")) == 1
  })
}
