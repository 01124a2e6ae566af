// What shoppers see, read back from the page.
import test_tabs { css, open_tab }
import server/scenarios { becomes_true }
import ./drafting { march, terms }
import ./listings { list_item, reprice }
import ./main { play }
import ./review { approved }
import ./sales { wait_past }
import ./shops { seller }

// From 3 to 6 March, the shirt's offer looks like 55% off and is 10% off, the coffee's is 20% off,
// and the lamp's is no reduction. The rice's offer is still to come.
fn stock_the_board() {
  sari = seller("sari")
  shirt = list_item(sari, "Shirt", 200_000, kind: :clothes)
  coffee = list_item(sari, "Gayo", 100_000, kind: :coffee)
  lamp = list_item(sari, "Lamp", 300_000, kind: :decor)
  rice = list_item(sari, "Beras", 90_000)
  wait_past(march(2))
  reprice(sari, shirt, 400_000)
  reprice(sari, lamp, 600_000)
  for (id, price) in [(shirt, 179_000), (coffee, 80_000), (lamp, 310_000)] {
    _ = approved(sari, id, terms(price, 3, 6))
  }

  _ = approved(sari, rice, terms(9_000, 4, 6))
}

test "a visitor sees honest badges, and can sort, filter and search" with scenarios, test_tabs {
  play(() => {
    stock_the_board()
    wait_past(march(3))
    (tab, names) = (open_tab("/"), css(".item-card h2"))
    expect tab.texts(names) == ["Gayo", "Shirt", "Beras", "Lamp"]
    expect tab.texts(css(".price-tag strong"))
      == ["Rp 80.000", "Rp 179.000", "Rp 90.000", "Rp 310.000"]
    expect tab.texts(css(".discount")) == ["20% off", "10% off"]
    expect tab.texts(css("s")) == ["Rp 100.000", "Rp 200.000"]
    expect tab.texts(css(".item-card footer"))[1..3] == ["Ends 6 Mar, 00:00 WIB", "Regular price"]
    expect tab.is_visible("4 items, 2 discounted")

    tab.type("Sort by", "Highest price")
    expect tab.texts(names) == ["Lamp", "Shirt", "Beras", "Gayo"]
    tab.click("Food & drink")
    expect tab.texts(names) == ["Beras", "Gayo"]
    tab.type("Search", "gayo")
    expect becomes_true(1s, () => tab.texts(names) == ["Gayo"])
    expect tab.attribute(css(".item-card polyline"), "points") == "54,0 56,0 58,16 60,16"
    tab.click("Home")
    expect tab.is_visible("Nothing matches. Try fewer words, or another category.")
  })
}

test "a board that's open shows offers as they open, and no sooner" with scenarios, test_tabs {
  play(() => {
    stock_the_board()
    wait_past(march(3) - 20s)
    tab = open_tab("/")
    wait_past(march(3) - 5s)
    expect not tab.received_text().contains("179000")
    expect becomes_true(10s, () => tab.texts(css(".discount")) == ["20% off", "10% off"])
  })
}

test "the board says when it's empty, and has pages when it's long" with scenarios, test_tabs {
  play(() => {
    (tab, sari) = (open_tab("/"), seller("sari"))
    expect tab.is_visible("Nothing is on sale yet.")
    for number in 1..=25 { _ = list_item(sari, "Item {number}", 5_000) }
    tab.reload()
    tab.click("Page 2")
    expect tab.texts(css(".item-card h2")) == ["Item 1"]
  })
}
