// The warning that an item's kind or description changed shortly before its offer.
import test_tabs { css, open_tab }
import server/scenarios { TestClient, move_clock }
import ../share/goods { Kind }
import ../share/rupiah { TypedPrice }
import ../share/forecast { Terms }
import ../share/typed_terms { TypedTerms }
import ./listings { Details }
import ./scenes {
  approved, april, change_details, entered, has_green_tick, may, plan, play, seller, set_up,
  signed_in, wait_past,
}

// Kopi and Teh are listed on 1 March, at Rp 100.000 for twelve jars, and Promo 5.5 is set up.
fn sell_jars() {
  sari = seller("sari")
  for name in ["Kopi", "Teh"] {
    details = Details { kind: :coffee, description: "Twelve jars" }
    _ = sari.send(Server.listings.add(name, TypedPrice { amount: 100_000 }, details))
  }

  _ = set_up(plan())
}

// Waits until then, and returns the seller.
fn describe_at(at: Moment, id: Int, description: Str, kind: Kind = :coffee) -> TestClient {
  wait_past(at)
  sari = signed_in("sari")
  change_details(sari, id, kind, description)
  sari
}

fn warning(date: Str) -> Text {
  "Details changed. The item's kind or description was changed on {date} 2027, in the 30 days before the offer."
}

test "cheaper goods under a costly item's history have a warning, for the manager and shoppers"
    with scenarios, test_tabs {
  set_time_limit(2m)
  (kind, description) = each((Kind.coffee, "One jar"), (Kind.toys, "Twelve jars"))
  play(() => {
    sell_jars()
    (sari, manager) = (describe_at(april(10), 1, description, kind: kind), signed_in("admin"))
    _ = (entered(sari, 1, 20_000), entered(sari, 2, 80_000))
    for (viewer, address) in [
      (sari, "/offers/1/1"),
      (sari, "/offers/1/1/edit"),
      (manager, "/offers/1/1"),
    ] {
      tab = viewer.open_tab(address)
      expect tab.texts(css(".finding")) == [warning("10 Apr")] and not has_green_tick(tab)
      tab.close()
    }

    for address in ["/shop?show=offers", "/shop/items/1"] {
      tab = sari.open_tab(address)
      expect tab.texts(css(".flags .badge")) == ["Details changed"]
      tab.close()
    }

    desk = manager.open_tab("/review")
    expect desk.texts(css(".flags .badge")) == ["Details changed"]
    desk.click("Tick all with no flag")
    desk.click("Approve 1")
    expect desk.texts(css("tbody .goods a")) == ["Kopi"]
    desk.click("Kopi")
    desk.click("Approve")
    desk.close()

    wait_past(may(5))
    visitor = open_tab("/items/1")
    expect visitor.texts(css(".price-tag .discount")) == ["80% off"]
    expect visitor.texts(css(".finding")) == [warning("10 Apr")] and not has_green_tick(visitor)
    visitor.visit("/items/2")
    expect has_green_tick(visitor)
  })
}

test "only a change in the thirty days counts, even if it's changed back"
    with scenarios, test_tabs {
  play(() => {
    sell_jars()
    _ = describe_at(april(4) + 12h, 1, "One jar")
    _ = describe_at(april(6), 2, "One jar")
    _ = describe_at(april(7), 2, "Twelve jars")
    sari = describe_at(april(20), 1, "One jar")
    _ = (entered(sari, 1, 20_000), entered(sari, 2, 20_000))
    expect has_green_tick(sari.open_tab("/offers/1/1"))
    expect sari.open_tab("/offers/2/1").texts(css(".finding")) == [warning("7 Apr")]
  })
}

test "a clock that's set back can't hide a change from an offer that opens after it"
    with scenarios, test_tabs {
  play(() => {
    sell_jars()
    sari = describe_at(april(10) + 2m, 1, "Two jars")
    move_clock(-5m)
    change_details(sari, 1, :coffee, "One jar")
    _ = approved(sari, 1, TypedTerms(Terms {
      price: 20_000,
      opens: april(10) - 1m,
      closes: april(12),
    }))

    scenarios.wait(3m)
    expect open_tab("/items/1").texts(css(".finding")) == [warning("10 Apr")]
  })
}
