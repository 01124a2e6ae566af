import tasks
import test_tabs { css, open_tab }
import server/scenarios { TestClient, anonymous, becomes_true }
import ./scenes {
  approved, approved_entry, april, drop_campaign, end_offer, entered, invited, joined, list_item,
  may, plan, play, promo_terms, reprice, seller, set_up, signed_in, start_promo, wait_past,
}

fn announced_names() -> List<Text> {
  anonymous().send(Server.market.announced()).map(shown => Text(shown.campaign.name))
}

test "only a manager sets a campaign up or calls it off" with scenarios {
  play(() => {
    id = invited("dewi", :manager).0.send(Server.campaigns.add(plan()))
    for other in [seller("sari"), joined("ani")] {
      expect other.send(Server.campaigns.add(plan(name: "Mine"))) fails e and e.kind is :forbidden
      expect other.send(Server.campaigns.call_off(id)) fails e and e.kind is :forbidden
    }

    expect announced_names() == ["Promo 5.5"]
  })
}

test "a campaign that makes no sense is refused, with the reason" with scenarios {
  play(() => {
    wait_past(april(1))
    _ = set_up(plan())
    for (wrong, reason) in [
      (plan(name: "Late", deadline: may(5) + 1m), "can't be after the opening"),
      (plan(name: "Past", deadline: april(1)), "deadline has already passed"),
      (plan(name: "Long", closes: may(36)), "A campaign can run for up to 30 days"),
      (plan(name: "Short", closes: may(5)), "close after it opens"),
      (plan(name: "Far", opens: may(400), closes: may(401)), "within a year"),
      (plan(name: "promo  5.5"), "has that name"),
      (plan(name: "\u{ff30}romo\u{200b} 5.5"), "has that name"),
    ] {
      expect set_up(wrong) fails e and e.kind is :invalid and e.message.contains(reason)
    }

    _ = set_up(plan(name: "é".repeat(60), deadline: may(5), closes: may(35)))
  })
}

test "of two managers who set up the same name at once, one succeeds" with scenarios {
  play(() => {
    managers = [signed_in("admin"), invited("dewi", :manager).0]
    replies = tasks.map_index(2, i => managers[i].post_call(Server.campaigns.add(plan())))
    expect replies.map(reply => reply.status()).sorted() == [200, 400]
  })
}

test "coming and running campaigns are announced, soonest first, and hold their names till then"
    with scenarios {
  play(() => {
    promo = set_up(plan())
    early = set_up(plan(name: "Early", opens: may(1), closes: may(6)))
    dropped = set_up(plan(name: "Dropped", opens: may(2)))
    expect announced_names() == ["Early", "Dropped", "Promo 5.5"]

    wait_past(may(1))
    drop_campaign(dropped)
    expect drop_campaign(dropped) fails e and e.message.contains("already been called off")
    expect drop_campaign(early) fails e and e.message.contains("once it has opened")
    expect set_up(plan(name: "Early", deadline: may(2))) fails e and e.field == "name"
    expect announced_names() == ["Early", "Promo 5.5"]

    wait_past(may(6))
    expect drop_campaign(promo) fails e and e.message.contains("once it has opened")
    expect announced_names() == ["Promo 5.5"]
    for name in ["Early", "Dropped"] {
      _ = set_up(plan(name: name, deadline: may(9), opens: may(9), closes: may(10)))
    }
  })
}

// ## Through the page

test "a manager sets a campaign up, and a visitor sees it announced" with scenarios, test_tabs {
  play(() => {
    wait_past(april(1))
    expect seller("sari").open_tab("/campaigns").is_visible("Only a campaign manager can do that.")
    tab = signed_in("admin").open_tab("/")
    tab.click("Campaigns")
    tab.click("New campaign")
    tab.type("Name", "x".repeat(61))
    tab.type("Entry deadline (WIB)", "2027-04-28T00:00")
    tab.type("Opens (WIB)", "2027-05-05T00:00")
    tab.type("Closes (WIB)", "2027-05-08T00:00")
    for least in ["0", "91", "20.5"] {
      tab.type("Least discount (%)", least)
      tab.click("Set it up")
      expect tab.count(css(".field-error")) == 2 and announced_names().is_empty()
    }

    tab.type("Name", "Promo 5.5")
    tab.type("Least discount (%)", "20")
    tab.click("Set it up")
    expect tab.texts(css("tbody td"))[..6].join(" | ")
      == "Promo 5.5 | 28 Apr 2027, 00:00 WIB | 5 May 2027, 00:00 WIB | 8 May 2027, 00:00 WIB | 20% | Taking entries"
    tab.close()
  })
}

test "a visitor sees a campaign announced until it ends, and then its page says so"
    with scenarios, test_tabs {
  play(() => {
    _ = set_up(plan())
    wait_past(may(4))
    (tab, times) = (open_tab("/"), "5 May 2027, 00:00 WIB to 8 May 2027, 00:00 WIB")
    expect tab.texts(css(".announcements div > *"))
      == ["Promo 5.5", "Coming: 20% off or more", times]
    tab.click("Promo 5.5")
    expect tab.texts(css(".banner > *"))
      == ["Promo 5.5", "20% off or more, measured from each item's 30-day low.", times]
    expect tab.is_visible("Its offers will be here from 5 May 2027, 00:00 WIB.")
    tab.close()

    wait_past(may(8) - 1m)
    later = open_tab("/")
    expect later.is_visible("On now: 20% off or more")
    wait_past(may(8) + 10s)
    expect later.count(css(".announcements")) == 0
    later.visit("/campaigns/1")
    expect later.is_visible("This campaign has ended.")
    later.visit("/campaigns/2")
    expect later.is_visible("There's no such campaign.")
  })
}

test "a manager calls a campaign off, and it's no longer announced" with scenarios, test_tabs {
  play(() => {
    _ = set_up(plan())
    tab = signed_in("admin").open_tab("/campaigns")
    tab.click("Call off Promo 5.5")
    tab.click("Call it off")
    expect tab.is_visible("Called off") and announced_names().is_empty()
    expect open_tab("/campaigns/1").is_visible("This campaign was called off.")
  })
}

// Kopi is entered at 20% and Teh at 25%, and Gula has an ordinary offer at 50%. Beras's entry is in
// another campaign, which opens a day later.
fn stock_the_promo() {
  sari = start_promo(others: ["Teh", "Gula", "Beras"])
  (_, _) = (approved_entry(sari, 1, 80_000), approved_entry(sari, 2, 75_000))
  _ = approved(sari, 3, promo_terms(50_000))
  _ = approved_entry(sari, 4, 70_000, campaign_id: set_up(plan(name: "Other", opens: may(6))))
}

test "a campaign's page has just its running entries, and only those name it"
    with scenarios, test_tabs {
  play(() => {
    stock_the_promo()
    wait_past(may(5))
    (tab, names) = (open_tab("/"), css(".item-card h2"))
    expect tab.texts(names) == ["Gula", "Teh", "Kopi", "Beras"]
    expect tab.texts(css(".item-card:has(.campaign-link) h2")) == ["Teh", "Kopi"]
    tab.click("Teh")
    tab.click("Promo 5.5")
    expect tab.address() == "/campaigns/1" and tab.texts(names) == ["Teh", "Kopi"]
    expect tab.texts(css(".discount")) == ["25% off", "20% off"]
    tab.type("Sort by", "Highest price")
    expect tab.texts(names) == ["Kopi", "Teh"]
    tab.type("Search", "coffee")
    expect becomes_true(1s, () => tab.texts(names) == ["Kopi"])
    tab.close()

    wait_past(may(6))
    expect drop_campaign(1) fails e and e.message.contains("once it has opened")
    sari = signed_in("sari")
    end_offer(sari, (2, 1))
    later = open_tab("/campaigns/1")
    expect later.texts(names) == ["Kopi"]
    later.visit("/")
    expect later.texts(css(".campaign-link")) == ["Other", "Promo 5.5"]
    later.close()

    wait_past(may(8))
    expect open_tab("/items/1").count(css(".campaign-link")) == 0
  })
}

test "each screen with a campaign fits a phone, even with the longest name"
    with scenarios, test_tabs {
  set_time_limit(3m)
  play(() => {
    sari = seller("sari")
    (kopi, teh) = (list_item(sari, "K".repeat(80), 100_000), list_item(sari, "Teh", 100_000))
    id = set_up(plan(name: "W".repeat(60)))
    _ = approved_entry(sari, kopi, 80_000)
    _ = entered(sari, teh, 80_000)
    reprice(sari, teh, 95_000)
    expect_to_fit(sari, [
      "/shop?show=offers",
      "/shop/campaigns/{id}",
      "/offers/2/1",
      "/offers/2/1/edit",
    ])
    expect_to_fit(signed_in("admin"), ["/campaigns", "/review", "/review?show=upcoming"])
    wait_past(may(5))
    expect_to_fit(signed_in("sari"), ["/", "/campaigns/{id}", "/items/{kopi}"])
  })
}

fn expect_to_fit(client: TestClient, addresses: [Str]) {
  for address in addresses {
    tab = client.open_tab(address)
    tab.resize(360, 740)
    expect tab.screen().contains("W".repeat(60))
    expect (address, tab.overflows_horizontally(css("html"))) == (address, false)
    tab.close()
  }
}
