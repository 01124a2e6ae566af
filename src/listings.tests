import tasks
import test_tabs { css }
import server/scenarios { TestClient, anonymous, becomes_true, kill, start, stored_rows }
import ./review
import ./scenes {
  approved, change_details, change_terms, joined, list_item, march, offer_for, play, price_change,
  reprice, seller, signed_in, terms, wait_past,
}
import ./shops

fn entry_count() -> Int { stored_rows().count(row => row.table.ends_with("prices")) }

test "a price is recorded once, even if it's sent again after a restart" with scenarios {
  play(() => {
    sari = seller("sari")
    rice = list_item(sari, "Rice", 100_000)
    same_call = sari.with_header("idempotency-key", "k1")
    _ = same_call.send(price_change(rice, 100_000, 120_000))
    kill()
    start([])
    _ = same_call.send(price_change(rice, 100_000, 120_000))
    reprice(sari, rice, 120_000)
    expect sari.send(Server.listings.one(rice)).regular.amount == 120_000 and entry_count() == 2
  })
}

test "of three devices that change a price at once, one succeeds" with scenarios {
  play(() => {
    sari = seller("sari")
    rice = list_item(sari, "Rice", 100_000)
    replies = tasks.map_index(3, i => sari.post_call(price_change(rice, 100_000, 90_000 + i)))
    expect replies.count(reply => reply.status() == 200) == 1 and entry_count() == 2
  })
}

test "nobody else can change a seller's item" with scenarios {
  play(() => {
    rice = list_item(seller("sari"), "Rice", 100_000)
    details = Details { kind: :staples, description: "" }
    describing =
      Server.listings.describe(rice, Edit.of(details, Details { ..details, kind: :toys }))
    for stranger in [seller("budi"), joined("ani"), signed_in("admin")] {
      expect stranger.send(price_change(rice, 100_000, 5)) fails e and e.kind is :forbidden
      expect stranger.send(describing) fails e and e.kind is :forbidden
    }

    expect anonymous().send(price_change(rice, 100_000, 5)) fails e and e.kind is :signed_out
  })
}

test "a name that grows when it's compared can still be saved" with scenarios {
  play(() => {
    sari = joined("sari")
    sari.send(Server.shops.open(shops.Shop { name: "ﷺ".repeat(40), city: "Solo" }))
    expect list_item(sari, "ﷺ".repeat(80), 5) == 1
  })
}

test "listing an item takes a shop" with scenarios {
  play(() => {
    expect list_item(joined("ani"), "Rice", 5) fails e and e.message.contains("Open a shop")
  })
}

test "a rival or a shopper can't take an item off the board" with scenarios {
  play(() => {
    rice = list_item(seller("sari"), "Rice", 100_000)
    for stranger in [seller("budi"), joined("ani")] {
      expect stranger.send(Server.listings.rights(rice)) == Rights {}
      expect stranger.send(Server.listings.retire(rice)) fails e and e.kind is :forbidden
    }
  })
}

test "retiring an item cancels its upcoming offers, and waits for a running one" with scenarios {
  play(() => {
    sari = seller("sari")
    (rice, tea) = (list_item(sari, "Rice", 100_000), list_item(sari, "Tea", 100_000))
    (key, _) = (approved(sari, rice, terms(80_000, 2, 3)), approved(sari, tea, terms(80_000, 2, 3)))
    sari.send(Server.listings.retire(rice))
    expect change_terms(sari, key, terms(70_000, 4, 5)) fails e and e.message.contains("Canceled")
    expect sari.send(price_change(rice, 100_000, 5)) fails e and e.message.contains("taken off")
    wait_past(march(2))
    expect offer_for(sari, key).proposal.phase is :canceled and entry_count() == 3
    expect sari.send(Server.listings.retire(tea)) fails e and e.message.contains("End the offer")
  })
}

test "a manager no longer sees the offers that retiring an item has canceled" with scenarios {
  play(() => {
    (sari, manager) = (seller("sari"), signed_in("admin"))
    rice = list_item(sari, "Rice", 100_000)
    (ended, upcoming) =
      (approved(sari, rice, terms(80_000, 2, 3)), approved(sari, rice, terms(70_000, 5, 8)))
    wait_past(march(3))
    signed_in(each("sari", "admin")).send(Server.listings.retire(rice))
    expect manager.send(Server.review.list()).offers.map(shown => shown.proposal.key()) == [ended]
    expect offer_for(manager, upcoming) fails e and e.kind is :not_found
    expect offer_for(sari, upcoming).proposal.phase is :canceled
  })
}

test "an item can't shed its history by being listed again under its name" with scenarios {
  play(() => {
    sari = seller("sari")
    rice = list_item(sari, "Rice 5 kg", 100_000)
    expect list_item(sari, "RICE 5 kg ", 200_000) fails e and e.field == "name"
    sari.send(Server.listings.retire(rice))
    _ = list_item(seller("budi"), "Rice 5 kg", 200_000)
    wait_past(march(31))
    expect list_item(sari, "Rice 5 kg", 200_000) fails e and e.field == "name"
    wait_past(march(32))
    _ = list_item(signed_in("sari"), "Rice 5 kg", 200_000)
  })
}

test "nor under a name that the board would show in the same way" with scenarios {
  play(() => {
    sari = seller("sari")
    _ = list_item(sari, "Rice 5 kg", 100_000)
    for name in ["Rice  5 kg", "Rice\u{a0}5 kg", "Rice 5 kg\u{200b}", "Ri\u{ad}ce 5 kg"] {
      expect list_item(sari, name, 200_000) fails e and e.field == "name"
    }
  })
}

test "a hamper can't become an empty box once its offer is approved" with scenarios {
  play(() => {
    sari = seller("sari")
    hamper = list_item(sari, "Hamper", 100_000, kind: :hampers)
    _ = approved(sari, hamper, terms(80_000, 5, 8))
    expect change_details(sari, hamper, :other, "Empty box only") fails e and e.kind is :invalid
  })
}

// ## Through the page

test "a seller lists an item, and is told if its price isn't whole rupiah"
    with scenarios, test_tabs {
  play(() => {
    tab = seller("sari").open_tab("/shop")
    tab.click("List an item")
    tab.type("Name", "Kopi Gayo")
    tab.type("Kind", "Coffee & tea")
    tab.type("Price (Rp)", "120.5")
    tab.click("List it")
    expect tab.has_text(css(".field-error"), "whole rupiah, such as 150.000")
    tab.type("Price (Rp)", "120.000")
    tab.set_network(each(:ok, :lost_reply(1)), only: "/_calls/listings/add", optional: true)
    tab.click("List it")
    expect becomes_true(45s, () => tab.address() == "/shop/items/1")
    expect tab.texts(css(".price-tag")) == ["Rp 120.000"] and entry_count() == 1

    tab.type("Description", "Roasted this week.")
    tab.click("Save details")
    tab.click("View as a shopper")
    expect tab.is_visible("Roasted this week.")
  })
}

test "a seller is told why an item's details can't change" with scenarios, test_tabs {
  play(() => {
    sari = seller("sari")
    _ = approved(sari, list_item(sari, "Hamper", 100_000), terms(80_000, 5, 8))
    tab = sari.open_tab("/shop/items/1")
    tab.type("Description", "Empty box only")
    tab.click("Save details")
    expect tab.screen()
      .contains("can't change while an offer is awaiting review, approved or running")
  })
}

test "a seller is told what a new price will mean before it's recorded" with scenarios, test_tabs {
  play(() => {
    sari = seller("sari")
    tab = sari.open_tab("/shop/items/{list_item(sari, "Rice", 100_000)}")
    tab.type("Regular price (Rp)", "15.000")
    tab.click("Record price")
    expect tab.has_text(css("dialog"), "30-day low would fall from Rp 100.000 to Rp 15.000")
    tab.click("Cancel")
    expect entry_count() == 1

    tab.type("Regular price (Rp)", "150.000")
    tab.click("Record price")
    tab.click("Record it")
    tab.click("My shop")
    expect tab.texts(css("tbody td"))[..4] == ["Rice", "Rp 150.000", "Rp 150.000", "Rp 100.000"]
  })
}

test "its seller or a manager takes an item off the board" with scenarios, test_tabs {
  play(() => {
    _ = list_item(seller("sari"), "Rice", 100_000)
    (name, screen, next) = each(("sari", "/shop/items/1", "/shop"), ("admin", "/items/1", "/"))
    tab = signed_in(name).open_tab(screen)
    tab.click("Take off the board")
    tab.click("Take it off")
    expect tab.address() == next and not tab.is_visible("Rice")
    tab.visit("/items/1")
    expect tab.is_visible("That item has been taken off the board.")
  })
}
