// Longer stories, each of which crosses several features and screens.
import test_tabs { css, open_tab }
import server/scenarios { move_clock, wait }
import ../share/forecast { Terms }
import ../share/typed_terms { TypedTerms }
import ./listings
import ./people
import ./scenes {
  approved, approved_entry, april, change_details, drop_campaign, end_offer, entered, id_of,
  join_by_form, joined, march, may, offer_for, on_board, play, reprice, send_offer_back,
  sign_in_by_form, signed_in, start_promo, terms, wait_past,
}
import ./watchlist

// This follows README.md's example, step by step.
test "a price that's raised just before an offer doesn't enlarge its badge"
    with scenarios, test_tabs {
  play(() => {
    tab = open_tab("/")
    tab.click("Sell")
    join_by_form(tab, "sari")
    tab.type("Shop name", "Toko Sari")
    tab.type("City", "Solo")
    tab.click("Open my shop")
    tab.click("List an item")
    tab.type("Name", "Lampu")
    tab.type("Price (Rp)", "100.000")
    tab.click("List it")

    wait(1m)
    tab.type("Regular price (Rp)", "150.000")
    for button in ["Record price", "Record it", "Draft an offer"] { tab.click(button) }
    tab.type("Offer price (Rp)", "80.000")
    tab.type("Opens (WIB)", "2027-03-01T16:06")
    for button in ["Save draft", "Submit for review", "Sign out", "Sign in or join"] {
      tab.click(button)
    }

    sign_in_by_form(tab, "admin", "a-password")
    for button in ["Review", "Lampu", "Approve", "Sign out"] { tab.click(button) }
    expect tab.texts(css(".price-tag")) == ["Rp 150.000"]

    wait_past(march(1) + 16h + 6m + 5s)
    expect tab.texts(css(".price-tag > *"))
      == ["Rp 80.000", "20% off", "New listing", "Lowest since listed Rp 100.000"]
    tab.click("Lampu")
    expect tab.texts(css(".finding strong")) == ["Price raised.", "Short history."]
  })
}

test "every screen's forecast counts both an earlier approved offer and a change of details"
    with scenarios, test_tabs {
  play(() => {
    _ = start_promo()
    wait_past(april(10))
    (sari, manager) = (signed_in("sari"), signed_in("admin"))
    change_details(sari, 1, :coffee, "Gayo beans")
    _ = approved(sari, 1, terms(90_000, 31 + 20, 31 + 22))
    _ = entered(sari, 1, 72_000)
    for address in ["/offers/1/2", "/offers/1/2/edit"] {
      tab = sari.open_tab(address)
      expect tab.texts(css(".sum dd")) == ["Rp 90.000", "Rp 72.000", "Rp 18.000", "20% off"]
      expect tab.texts(css(".finding strong")) == ["Details changed."]
    }

    expect manager.open_tab("/review").texts(css("tbody td"))[4..8]
      == ["Rp 90.000", "Rp 72.000", "20% off", "Awaiting review Details changed"]
    expect sari.open_tab("/shop/campaigns/1").texts(css("tbody td"))[..3]
      == ["Kopi", "Rp 90.000", "Rp 72.000"]
  })
}

test "both tables of offers have the same flags in the same order, and search them"
    with scenarios, test_tabs {
  play(() => {
    _ = start_promo(others: ["Teh"])
    wait_past(april(10))
    sari = signed_in("sari")
    change_details(sari, 1, :coffee, "Gayo beans")
    reprice(sari, 1, 120_000)
    for id in [1, 2] { _ = approved_entry(sari, id, 80_000) }
    for (day, price) in [(11, 90_000), (12, 120_000)] {
      wait_past(april(day))
      reprice(signed_in("sari"), 1, price)
    }

    for (name, address) in [("admin", "/review?show=upcoming"), ("sari", "/shop?show=offers")] {
      tab = signed_in(name).open_tab(address)
      expect tab.texts(css(".flags .badge"))
        == ["Under the least discount: 11% forecast, 20% needed", "Price raised", "Details changed"]
      expect tab.texts(css("tbody a")).sorted() == ["Kopi", "Teh"]
      tab.type("Search", "details changed")
      wait(2s)
      expect tab.texts(css("tbody a")) == ["Kopi"]
    }
  })
}

test "approving offers that are already approved says so for each" with scenarios, test_tabs {
  play(() => {
    sari = start_promo(others: ["Teh"])
    for id in [1, 2] { _ = approved_entry(sari, id, 80_000) }
    tab = signed_in("admin").open_tab("/review?show=upcoming")
    for name in ["Kopi", "Teh"] { tab.click("Tick {name}, offer 1 from Toko sari") }
    tab.click("Approve 2")
    expect tab.texts(css(".report :is(p, li)")) == [
      "0 offers approved. 2 not approved:",
      "Kopi (Toko sari): That offer is already approved.",
      "Teh (Toko sari): That offer is already approved.",
    ]
    tab.click("Teh (Toko sari)")
    expect tab.address() == "/offers/2/1"
  })
}

test "a manager's reason outlasts the item's leaving the board, but not the campaign's calling off"
    with scenarios {
  play(() => {
    (sari, manager) = (start_promo(others: ["Teh", "Gula"]), signed_in("admin"))
    keys = [approved_entry(sari, 1, 80_000), entered(sari, 2, 80_000), entered(sari, 3, 80_000)]
    send_offer_back(manager, keys[1], "Too dear.")
    for id in [1, 2] { sari.send(Server.listings.retire(id)) }
    expect keys.map(key => offer_for(sari, key)).map(it => "{it.proposal.phase.label}: {it.note}")
      == ["Canceled: The item was taken off the board.", "Canceled: Too dear.", "Awaiting review: "]

    drop_campaign(1)
    for shown in keys.map(key => offer_for(sari, key)) {
      expect shown.proposal.phase is :canceled and shown.note == "Its campaign was called off."
    }
  })
}

test "a disabled seller's approved entry still opens" with scenarios, test_tabs {
  play(() => {
    _ = approved_entry(start_promo(), 1, 80_000)
    admin = signed_in("admin")
    admin.send(Server.people.set_disabled(id_of(admin, "sari"), true))
    wait_past(may(5))
    tab = open_tab("/campaigns/1")
    expect tab.texts(css(".item-card :is(h2, strong, .discount)"))
      == ["Kopi", "Rp 80.000", "20% off"]
  })
}

test "ending a campaign's only entry empties its page, and shows as a rise on a watchlist"
    with scenarios, test_tabs {
  play(() => {
    key = approved_entry(start_promo(), 1, 80_000)
    wait_past(may(6))
    (sari, ani) = (signed_in("sari"), joined("ani"))
    ani.send(Server.watchlist.add(1))
    end_offer(sari, key)
    expect ani.open_tab("/watchlist").texts(css(".movement")) == ["Rp 20.000 more than on 6 May"]
    expect ani.open_tab("/campaigns/1").is_visible("No offer is running in this campaign just now.")
  })
}

test "an entry that closed on time runs again while the clock is set back" with scenarios {
  play(() => {
    key = approved_entry(start_promo(), 1, 80_000)
    wait_past(may(8) + 1m)
    sari = signed_in("sari")
    expect offer_for(sari, key).proposal.phase is :ended and on_board(1).price == 100_000
    move_clock(-5m)
    expect offer_for(sari, key).proposal.phase is :running and on_board(1).price == 80_000
    wait(5m)
    expect offer_for(sari, key).proposal.phase is :ended and on_board(1).price == 100_000
  })
}
