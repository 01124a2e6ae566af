import tasks
import test_tabs { css, role }
import server/scenarios { TestClient, move_clock }
import ./listings
import ./offer_views
import ./scenes {
  approve_call, approve_offer, approved, approved_entry, april, cancel_offer, change_details,
  change_terms, drop_campaign, entered, entry_call, fill_desk, has_green_tick, joined, list_item,
  may, offer_for, on_board, plan, play, promo_terms, reprice, seller, send_offer_back, set_up,
  signed_in, start_promo, submit_offer, terms, wait_past,
}

test "each item is judged by itself, and nothing is saved for one that's refused" with scenarios {
  play(() => {
    sari = start_promo(others: ["Teh", "Gula", "Beras", "Retired"])
    _ = list_item(seller("budi"), "Rival's", 100_000)
    sari.send(Server.listings.retire(5))
    typed = [
      (7, "5"), (6, "5"), (5, "5"), (4, "150,000"), (3, "100.000"), (2, "80.001"),
      (1, "Rp. 80.000,-"),
    ]
    refused = sari.send(Server.entering.enter(1, typed.map(((item_id, price)) => TickedItem {
      item_id,
      price,
    })))

    expect refused.map(it => "{it.item_id}: {it.reason}") == [
      "2: Its forecast badge is 19%, and the campaign needs 20%.",
      "3: The offer has to be below the regular price, Rp 100.000.",
      "4: Its price must be whole rupiah, such as 150.000.",
      "5: That item has been taken off the board.",
      "6: That isn't your item.",
      "7: There's no such item.",
    ]
    expect sari.send(entry_call([(2, 5), (3, 5), (3, 6)])) fails e and e.message.contains("once")
    expect sari.send(Server.offer_views.list())
        .map(it => (it.proposal.key(), it.proposal.terms, it.proposal.phase))
      == [((1, 1), promo_terms(80_000).terms(), :waiting)]

    for other in [joined("ani"), signed_in("admin")] {
      expect other.send(entry_call([(2, 5)])) fails e and e.kind is :forbidden
    }
  })
}

test "an item needs thirty days on the board by the opening" with scenarios {
  play(() => {
    _ = start_promo()
    wait_past(april(5) - 1m)
    sari = signed_in("sari")
    in_time = list_item(sari, "Teh", 100_000)
    wait_past(april(5))
    too_new = list_item(sari, "Gula", 100_000)
    refused = sari.send(entry_call([(in_time, 50_000), (too_new, 50_000)]))
    expect refused.map(it => (it.item_id, it.reason.contains("new listing"))) == [(too_new, true)]
  })
}

test "only an entry's price can be changed, and it has to qualify whenever it's submitted"
    with scenarios {
  play(() => {
    sari = start_promo()
    key = approved_entry(sari, 1, 80_000)
    expect change_terms(sari, key, each(terms(70_000, 65, 69), terms(70_000, 66, 68))) fails e
      and e.message.contains("only its price")
    expect change_terms(sari, key, promo_terms(80_001)) fails e and e.message.contains("19%")
    expect offer_for(sari, key).proposal.phase is :scheduled

    change_terms(sari, key, promo_terms(79_000))
    reprice(sari, 1, 95_000)
    expect submit_offer(sari, key) fails e and e.message.contains("16%")
    change_terms(sari, key, promo_terms(76_000))
    submit_offer(sari, key)
  })
}

test "from the deadline on, an entry can only be canceled, approved or sent back" with scenarios {
  play(() => {
    _ = start_promo(others: ["Teh", "Gula", "Beras"])
    wait_past(april(28) - 1m)
    (sari, manager) = (signed_in("sari"), signed_in("admin"))
    (kopi, teh, gula) =
      (approved_entry(sari, 1, 80_000), entered(sari, 2, 80_000), entered(sari, 3, 80_000))
    wait_past(april(28))
    expect sari.send(entry_call([(4, 80_000)])) fails e and e.message.contains("deadline")

    wait_past(april(29))
    expect change_terms(sari, kopi, promo_terms(70_000)) fails e and e.message.contains("deadline")
    expect offer_for(sari, kopi).proposal.phase is :scheduled
      and offer_for(sari, kopi).actions == [:cancel]
    send_offer_back(manager, teh, "No.")
    expect submit_offer(sari, teh) fails e and e.message.contains("deadline")
    cancel_offer(sari, kopi)

    wait_past(may(6))
    late = signed_in("admin")
    approve_offer(late, gula)
    scenarios.wait(3s)
    expect on_board(3).price == 80_000
    wait_past(may(8))
    expect on_board(3).price == 100_000
  })
}

test "the last places on the desk go to the oldest listings, even from two devices at once"
    with scenarios {
  set_time_limit(3m)
  play(() => {
    sari = seller("sari")
    ids = List.filled_by(5, i => list_item(sari, "Entry {i}", 100_000))
    for key in fill_desk(sari, 50)[..2] { cancel_offer(sari, key) }
    _ = set_up(plan())
    call = entry_call(ids.reversed().map(id => (id, 80_000)))
    refused = tasks.map_index(2, _ => sari.send(call)).sorted_by(it => it.size)
    expect refused[0].map(it => it.item_id) == [3, 4, 5] and refused[1].size == 5
    expect refused[0].all(it => it.reason.contains("up to 500 offers awaiting review"))

    // Calling the campaign off frees those two.
    drop_campaign(1)
    expect sari.send(entry_call(ids.map(id => (id, 80_000)), campaign_id: set_up(plan()))).size == 3
  })
}

// ## A forecast that changes

test "an entry that falls short is flagged with both figures, and never opens"
    with scenarios, test_tabs {
  play(() => {
    key = approved_entry(start_promo(), 1, 80_000)
    wait_past(april(20))
    (sari, manager) = (signed_in("sari"), signed_in("admin"))
    reprice(sari, 1, 95_000)
    for tab in [
      sari.open_tab("/shop?show=offers"),
      sari.open_tab("/shop/items/1"),
      sari.open_tab("/offers/1/1"),
      manager.open_tab("/review?show=upcoming"),
      manager.open_tab("/offers/1/1"),
    ] {
      expect tab.screen().contains("Under the least discount: 15% forecast, 20% needed")
      expect tab.screen().contains("Promo 5.5") and tab.count(css(".discount-check h2 svg")) == 0
      tab.close()
    }

    wait_past(may(5))
    expect on_board(1).price == 95_000 and on_board(1).sale is none
    later = signed_in("sari").open_tab("/offers/1/1")
    expect later.texts(css(".note"))
      == ["When it came due, its badge was 15%, and the campaign needs 20%."]
    expect later.is_visible(
      "The campaign's deadline has passed, so it can't be changed or submitted again."
    )
    expect offer_for(signed_in("sari"), key).proposal.phase is :missed
  })
}

test "an entry opens at its least discount or more, unless its badge has grown" with scenarios {
  (price, day, regular, badge) = each<(Int, Int, Int, Int?)>(
    (75_000, 20, 95_000, 21),
    (76_000, 20, 95_000, 20),
    (80_000, 2, 200_000, none),
  )
  play(() => {
    key = approved_entry(start_promo(), 1, price)
    wait_past(april(day))
    reprice(signed_in("sari"), 1, regular)
    wait_past(may(5))
    expect on_board(1).sale?.badge() == badge
    if badge is not none { return }

    manager = signed_in("admin")
    expect offer_for(manager, key).proposal.phase is :waiting
      and offer_for(manager, key).sale.badge() == 60
    approve_offer(manager, key)
    scenarios.wait(3s)
    expect on_board(1).sale?.badge() == 60 and on_board(1).sale?.campaign_id == 1
  })
}

test "an entry can't be approved while it falls short" with scenarios {
  play(() => {
    (sari, manager) = (start_promo(), signed_in("admin"))
    key = entered(sari, 1, 80_000)
    reprice(sari, 1, 99_999)
    expect offer_for(manager, key).actions == [:send_back]
    expect approve_offer(manager, key) fails e
      and e.message == "Its forecast badge is 19%, and the campaign needs 20%."

    // By the opening, that price is over thirty days old.
    reprice(sari, 1, 100_000)
    approve_offer(manager, key)
  })
}

test "a seller changes an entry's price, and submits it again" with scenarios, test_tabs {
  play(() => {
    sari = start_promo()
    key = approved_entry(sari, 1, 80_000)
    tab = sari.open_tab("/offers/1/1/edit")
    expect tab.attribute("Opens (WIB)", "readonly") is not none and has_green_tick(tab)
    tab.type("Offer price (Rp)", "81.000")
    expect not has_green_tick(tab)
    tab.type("Offer price (Rp)", "70.000")
    tab.click("Save draft")
    tab.click("Submit for review")
    expect tab.texts(css(".terms dd")).join(" | ")
      == "Rp 70.000 | 5 May 2027, 00:00 WIB | 8 May 2027, 00:00 WIB | Promo 5.5 | 28 Apr 2027, 00:00 WIB"
    expect offer_for(sari, key).proposal.phase is :waiting
  })
}

// ## Calling a campaign off

test "calling a campaign off cancels every entry, and tells their sellers why"
    with scenarios, test_tabs {
  play(() => {
    (sari, manager) = (start_promo(others: ["Teh", "Gula", "Beras", "Lamp"]), signed_in("admin"))
    keys = [
      approved_entry(sari, 1, 75_000),
      entered(sari, 2, 80_000),
      entered(sari, 3, 80_000),
      entered(sari, 4, 80_000),
    ]
    send_offer_back(manager, keys[2], "No.")
    change_terms(sari, keys[3], promo_terms(70_000))
    _ = approved(sari, 5, promo_terms(50_000))
    stale = approve_call(manager, keys[1])
    drop_campaign(1)
    expect manager.send(stale) fails e and e.kind is :not_found
    expect sari.send(entry_call([(2, 50_000)])) fails e and e.message.contains("called off")

    for moment in [may(1), may(5)] {
      wait_past(moment)
      owner = signed_in("sari")
      for shown in keys.map(key => offer_for(owner, key)) {
        expect shown.proposal.phase is :canceled and shown.actions.is_empty()
        expect shown.note == "Its campaign was called off."
      }

      expect signed_in("admin").send(Server.offer_views.list()).map(it => it.proposal.item_id)
        == [5]
    }

    expect List.filled_by(5, i => on_board(i + 1).price)
      == [100_000, 100_000, 100_000, 100_000, 50_000]
    expect signed_in("sari").open_tab("/offers/1/1").is_visible("Its campaign was called off.")
  })
}

test "a called-off entry no longer holds its time or its goods, or counts in a forecast"
    with scenarios {
  play(() => {
    sari = start_promo()
    _ = if each(true, false) { approved_entry(sari, 1, 80_000) } else { entered(sari, 1, 80_000) }
    expect change_details(sari, 1, :toys, "") fails e and e.kind is :invalid
    drop_campaign(1)
    change_details(sari, 1, :toys, "")
    key = approved(sari, 1, terms(60_000, 67, 70))
    expect offer_for(sari, key).sale.badge() == 40
    wait_past(may(6))
    expect on_board(1).sale?.badge() == 40
  })
}

test "a campaign that has opened can't be called off, even if the clock is set back"
    with scenarios {
  play(() => {
    _ = approved_entry(start_promo(), 1, 80_000)
    wait_past(may(5))
    move_clock(-1h)
    expect drop_campaign(1) fails e and e.message.contains("once it has opened")
  })
}

// ## The screen for entering

test "a seller fills in prices from one percentage, and is told which items were refused"
    with scenarios, test_tabs {
  play(() => {
    owner = seller("sari")
    for (name, price) in [
      ("Kopi", 100_000), ("Teh", 99_999), ("Batik", 200_000), ("Beras", 60_000),
    ] {
      _ = list_item(owner, name, price)
    }

    _ = approved(owner, 4, terms(50_000, 68, 71))
    _ = set_up(plan())
    wait_past(april(10))
    reprice(signed_in("sari"), 3, 400_000)
    _ = list_item(signed_in("sari"), "Gula", 20_000)
    wait_past(april(15))

    sari = signed_in("sari")
    tab = sari.open_tab("/shop")
    tab.click("Enter Promo 5.5")
    expect tab.texts(css("tbody td")).chunks(5).map(cells => cells[..3].join(" | ")) == [
      "Kopi | Rp 100.000 | Rp 80.000",
      "Teh | Rp 99.999 | Rp 79.999",
      "Batik | Rp 200.000 | Rp 160.000",
      "Beras | Rp 60.000 | Rp 48.000",
      "Gula | Rp 20.000 | None: new listing",
    ]
    tab.type("Percentage off each low", "25")
    tab.click("Fill in the prices")
    expect ["Kopi", "Teh", "Batik"].map(name => tab.value("Price for {name}"))
      == ["75.000", "74.999", "150.000"]
    for (name, price) in [("Teh", "80.000"), ("Gula", "10.000"), ("Beras", "30.000")] {
      tab.type("Price for {name}", price)
    }

    tab.click("Tick all that match")
    tab.click("Submit 5 for review")
    expect tab.texts(css(".report :is(p, li)")) == [
      "2 entries submitted for review. 3 not submitted:",
      "Teh: Its forecast badge is 19%, and the campaign needs 20%.",
      "Beras: That overlaps this item's offer from 7 May 2027, 00:00 WIB. Change the times of one, or cancel it.",
      "Gula: The item would be a new listing, since it won't have been listed for 30 days when the campaign opens.",
    ]
    expect tab.is_visible("Submit 3 for review") and tab.is_checked(role(:checkbox, "Teh"))
    expect tab.texts(css("tbody .status")) == ["Awaiting review", "Awaiting review"]
    expect sari.send(Server.offer_views.list())
        .map(it => (it.proposal.item_id, it.proposal.terms.price))
      == [(1, 75_000), (3, 150_000), (4, 50_000)]
  })
}

test "the low counts an earlier approved offer, and only ticked items are entered, until the deadline"
    with scenarios, test_tabs {
  play(() => {
    _ = approved(start_promo(others: ["Teh"]), 1, terms(90_000, 62, 64))
    wait_past(april(28) - 1m)
    sari = signed_in("sari")
    tab = sari.open_tab("/shop/campaigns/1")
    expect tab.texts(css("tbody td"))[..3] == ["Kopi", "Rp 90.000", "Rp 72.000"]
    tab.type("Percentage off each low", "20")
    tab.click("Fill in the prices")
    tab.click("Kopi")
    tab.type("Search", "teh")  // A tick outlasts a search.
    scenarios.wait(2s)
    tab.click("Submit 1 for review")
    expect sari.send(Server.offer_views.list()).map(it => it.proposal.terms.price)
      == [90_000, 72_000]

    wait_past(april(28) + 10s)
    expect tab.is_visible("The deadline has passed.")
    expect sari.open_tab("/shop").count(css(".announcements")) == 0
    expect joined("ani")
      .open_tab("/shop/campaigns/1")
      .is_visible("Only a seller can enter a campaign.")
  })
}

test "every price field takes a price as it's written on a shelf" with scenarios, test_tabs {
  typed = each("Rp. 150.000", "rp 150.000", "150.000,-", "150.000,50", "150,000")
  play(() => {
    sari = seller("sari")
    (kopi, teh) = (list_item(sari, "Kopi", 300_000), list_item(sari, "Teh", 300_000))
    _ = set_up(plan())
    tab = sari.open_tab("/shop/items/{kopi}/new-offer")
    tab.type("Offer price (Rp)", typed)
    tab.click("Save draft")
    tab.visit("/shop/campaigns/1")
    tab.type("Price for Teh", typed)
    tab.click("Teh")
    tab.click("Submit 1 for review")
    tab.visit("/shop/items/{teh}")
    tab.type("Regular price (Rp)", typed)
    tab.click("Record price")
    if tab.is_visible("Record it") { tab.click("Record it") }

    prices = sari.send(Server.offer_views.list()).map(it => it.proposal.terms.price)
      + [on_board(teh).price]
    expect prices
      == if typed.ends_with("50") or typed == "150,000" { [300_000][..] } else { [150_000; 3][..] }
  })
}
