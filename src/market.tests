// What shoppers see, read back from the page.
import test_tabs { BrowserTab, css, open_tab, role }
import server/scenarios { becomes_true }
import ../share/periods
import ./listings
import ./offer { OfferKey }
import ./offer_views
import ./scenes {
  approved, approved_at_five_percent, has_green_tick, joined, list_item, march, play, reprice,
  seller, signed_in, submitted, terms, wait_past,
}
import ./watchlist

// From 3 to 6 March, the shirt's offer looks like 55% off and is 10% off, the coffee's is 20% off,
// and the lamp's is no reduction. The rice's offer is still to come.
fn stock_the_board() {
  sari = seller("sari")
  shirt = list_item(sari, "Shirt", 200_000, kind: :clothes)
  coffee = list_item(sari, "Gayo", 100_000, kind: :coffee)
  lamp = list_item(sari, "Lamp", 300_000, kind: :decor)
  rice = list_item(sari, "Beras", 90_000)
  wait_past(march(2))
  reprice(sari, shirt, 400_000)
  reprice(sari, lamp, 600_000)
  for (id, price) in [(shirt, 179_000), (coffee, 80_000), (lamp, 310_000)] {
    _ = approved(sari, id, terms(price, 3, 6))
  }

  _ = approved(sari, rice, terms(9_000, 4, 6))
}

test "a visitor sees honest badges, and can sort, filter and search" with scenarios, test_tabs {
  play(() => {
    stock_the_board()
    wait_past(march(3))
    (tab, names) = (open_tab("/"), css(".item-card h2"))
    expect tab.texts(names) == ["Gayo", "Shirt", "Beras", "Lamp"]
    expect tab.texts(css(".price-tag strong"))
      == ["Rp 80.000", "Rp 179.000", "Rp 90.000", "Rp 310.000"]
    expect tab.texts(css(".discount")) == ["20% off", "10% off"]
    expect tab.texts(css("s")) == ["Rp 100.000", "Rp 200.000"]
    expect tab.texts(css(".item-card footer"))[1..3] == ["Ends 6 Mar, 00:00 WIB", "Regular price"]
    expect tab.is_visible("4 items, 2 discounted")

    tab.type("Sort by", "Highest price")
    expect tab.texts(names) == ["Lamp", "Shirt", "Beras", "Gayo"]
    tab.click("Food & drink")
    expect tab.texts(names) == ["Beras", "Gayo"]
    tab.type("Search", "gayo")
    expect becomes_true(1s, () => tab.texts(names) == ["Gayo"])
    expect tab.attribute(css(".item-card polyline"), "points") == "54,0 56,0 58,16 60,16"
    tab.click("Home")
    expect tab.is_visible("Nothing matches. Try fewer words, or another category.")
  })
}

test "a board that's open shows offers as they open, and no sooner" with scenarios, test_tabs {
  play(() => {
    stock_the_board()
    wait_past(march(3) - 20s)
    tab = open_tab("/")
    wait_past(march(3) - 5s)
    expect not tab.received_text().contains("179000")
    expect becomes_true(10s, () => tab.texts(css(".discount")) == ["20% off", "10% off"])
  })
}

test "the board says when it's empty, and has pages when it's long" with scenarios, test_tabs {
  play(() => {
    (tab, sari) = (open_tab("/"), seller("sari"))
    expect tab.is_visible("Nothing is on sale yet.")
    for number in 1..=25 { _ = list_item(sari, "Item {number}", 5_000) }
    tab.reload()
    tab.click("Page 2")
    expect tab.texts(css(".item-card h2")) == ["Item 1"]
  })
}

test "an item's page shows how its badge was worked out, and every past price"
    with scenarios, test_tabs {
  play(() => {
    stock_the_board()
    wait_past(march(3))
    tab = open_tab("/")
    tab.click("Shirt")
    expect tab.texts(css(".sum dd"))
      == ["Rp 200.000", "Rp 179.000", "Rp 21.000", "10% off New listing"]
    expect tab.texts(css(".finding")) == [
      "Price raised. The regular price went up from Rp 200.000 to Rp 400.000 by 2 Mar 2027, in the 30 days before the offer.",
      "Short history. The item was listed only 1 day before the offer.",
    ]
    expect tab.texts(css("tbody td"))[..8].chunks(4).map(cells => cells.join(" | ")) == [
      "3 Mar 2027, 00:00 WIB | Now | Offer | Rp 179.000",
      "2 Mar 2027, 00:00 WIB | 3 Mar 2027, 00:00 WIB | Regular | Rp 400.000",
    ]

    tab.visit("/items/3")
    expect tab.texts(css(".sum dd")) == ["Rp 300.000", "Rp 310.000", "Rp 10.000", "None"]
    expect tab.is_visible("Dearer by") and tab.count(css("s")) == 0
    tab.visit("/items/9")
    expect tab.is_visible("There's no such item.")
  })
}

test "Discount check has its green tick only if there's no warning" with scenarios, test_tabs {
  // These have no warning, a raised price, under 1% off and no true reduction.
  (regular, price, has_tick) = each(
    (100_000, 80_000, true),
    (120_000, 80_000, false),
    (100_000, 99_500, false),
    (120_000, 110_000, false),
  )
  play(() => {
    rice = list_item(seller("sari"), "Rice", 100_000)
    wait_past(march(39))
    sari = signed_in("sari")
    reprice(sari, rice, regular)
    _ = approved(sari, rice, terms(price, 40, 43))
    wait_past(march(40))
    expect has_green_tick(open_tab("/items/1")) == has_tick
  })
}

test "nor does an offer have the tick while it's flagged" with scenarios, test_tabs {
  play(() => {
    key = approved_at_five_percent()
    (sari, address) = (signed_in("sari"), each("/offers/1/1", "/offers/1/1/edit"))
    expect has_green_tick(sari.open_tab(address))
    reprice(sari, key.0, 200_000)
    tab = sari.open_tab(address)
    expect tab.count(css(".finding")) == 0 and not has_green_tick(tab)
  })
}

// One of the percentages in an element's style, to the nearest whole one.
fn percent(tab: BrowserTab, target: Str, property: Str) -> F64? {
  rest = try (try tab.attribute(target, "style")).cut_text("{property}:").1.map(it => Text(it))
  (try rest.cut('%').0.trim().to_float()).round()
}

// The chart spans 46 days, of which 40 are before the offer, and goes up to Rp 500.000.
test "the chart draws each price, the thirty days and their low to scale"
    with scenarios, test_tabs {
  play(() => {
    stock_the_board()
    wait_past(march(3))
    tab = open_tab("/items/1")
    (raised, offer) = (role(:img, "Rp 400.000, 2 Mar to 3 Mar"), css(".block.offer"))
    expect tab.texts(css(".price-marks span")).first() == "Rp 500.000"
    expect tab.texts(css(".day-marks span")) == ["23 Jan", "2 Feb", "12 Feb", "22 Feb", "4 Mar"]
    expect percent(tab, raised, "height") == 80.0 and percent(tab, raised, "left") == 85.0
    expect percent(tab, offer, "height") == 36.0 and percent(tab, offer, "width") == 7.0
    expect percent(tab, css(".window"), "left") == 22.0
    expect percent(tab, css(".window"), "width") == 65.0
    expect percent(tab, css(".lowest"), "bottom") == 40.0

    // The shirt was listed 32 hours before its offer.
    expect percent(tab, css(".lowest"), "left") == 84.0
      and percent(tab, css(".lowest"), "width") == 9.0
  })
}

test "the chart marks a low that lasted five seconds, with an offer or without"
    with scenarios, test_tabs {
  set_time_limit(2m)
  play(() => {
    lamp = list_item(seller("sari"), "Lamp", 300_000)
    wait_past(march(40))
    sari = signed_in("sari")
    reprice(sari, lamp, 30_000)
    scenarios.wait(5s)
    reprice(sari, lamp, 300_000)
    _ = approved(sari, lamp, terms(200_000, 47, 50))

    // Each chart goes up to Rp 400.000. An offer's spans 46 days, of which 33 are before the low.
    mark = role(:img, "Lowest: Rp 30.000, on 9 Apr, 00:00 WIB")
    plain = open_tab("/items/1")
    expect percent(plain, mark, "left") == 93.0 and percent(plain, mark, "bottom") == 8.0
    plain.close()
    is_open = each(false, true)
    if is_open { wait_past(march(47)) }
    tab = signed_in("sari").open_tab(if is_open { "/items/1" } else { "/offers/1/1" })
    expect percent(tab, mark, "left") == 72.0 and percent(tab, mark, "bottom") == 8.0
    expect tab.has_text(css(".discount-check"), "No true reduction") and not has_green_tick(tab)
  })
}

test "once an offer has closed, its price is the item's recent low" with scenarios, test_tabs {
  play(() => {
    stock_the_board()
    wait_past(march(6))
    tab = open_tab("/items/2")
    expect tab.texts(css(".price-tag")) == ["Rp 100.000"]
    expect tab.is_visible("Its lowest price in the last 30 days was Rp 80.000.")
  })
}

// On day 41, Kopi has been listed for forty days, Teh for 29 and Beras for two, and their offers
// open.
fn stock_old_and_new_listings() {
  kopi = list_item(seller("sari"), "Kopi", 100_000)
  wait_past(march(12))
  teh = list_item(signed_in("sari"), "Teh", 50_000)
  wait_past(march(39))
  sari = signed_in("sari")
  beras = list_item(sari, "Beras", 500_000)
  _ = list_item(sari, "Gula", 15_000)
  for (id, price) in [(kopi, 80_000), (beras, 100_000), (teh, 35_000)] {
    _ = approved(sari, id, terms(price, 41, 45))
  }
}

test "a new listing's badge is marked, and comes after the others" with scenarios, test_tabs {
  play(() => {
    stock_old_and_new_listings()
    wait_past(march(each(41, 43)))
    tab = open_tab("/")
    expect tab.texts(css(".item-card h2")) == ["Kopi", "Beras", "Teh", "Gula"]
    expect tab.texts(css(".discount")) == ["20% off", "80% off", "30% off"]
    expect tab.texts(css(".price-tag small")) == [
      "30-day low Rp 100.000",
      "Lowest since listed Rp 500.000",
      "Lowest since listed Rp 50.000",
    ]
    expect tab.texts(css(".item-card")).map(card => card.contains("New listing"))
      == [false, true, true, false]
  })
}

test "each screen with a badge marks a new listing, and doesn't call its low a 30-day one"
    with scenarios, test_tabs {
  set_time_limit(2m)

  // The item is listed a few seconds into day 2, so on day 32 it's just short of thirty days old.
  (opening_day, is_new) = each((3, true), (32, true), (33, false))
  play(() => {
    (sari, ani) = (seller("sari"), joined("ani"))
    wait_past(march(2))
    rice = list_item(sari, "Rice", 100_000)
    ani.send(Server.watchlist.add(rice))
    _ = approved(sari, rice, terms(80_000, opening_day, opening_day + 5))
    wait_past(march(opening_day + 2))
    tab = signed_in("ani").open_tab("/")
    for screen in ["/", "/watchlist", "/items/1"] {
      tab.visit(screen)
      text = tab.screen()
      badges = tab.count(css(".discount"))
      expect badges > 0 and tab.count(css(".new-listing")) == if is_new { badges } else { 0 }
      expect text.contains("Lowest since listed") == is_new
      expect text.contains("30-day low") == not is_new
    }
  })
}

test "an item's page agrees with itself when the clock is set back" with scenarios, test_tabs {
  play(() => {
    sari = seller("sari")
    rice = list_item(sari, "Rice", 100_000)
    scenarios.wait(10m)
    reprice(sari, rice, 90_000)
    scenarios.move_clock(-5m)
    tab = open_tab("/items/1")
    expect tab.texts(css(".price-tag")) == ["Rp 90.000"]
    expect tab.texts(css("tbody td")).chunks(4).map(cells => cells.join(" | ")) == [
      "1 Mar 2027, 16:10 WIB | Now | Regular | Rp 90.000",
      "1 Mar 2027, 16:00 WIB | 1 Mar 2027, 16:10 WIB | Regular | Rp 100.000",
    ]
    expect tab.is_visible("Its lowest price in the last 30 days was Rp 90.000.")
  })
}

type Cut = Int where 0 <= it <= 9
type Cuts = List<Cut> where 1 <= it.size <= 4

table Step | length: Duration {
  minutes  | 5m
  hours    | 9h
  weeks    | 24h * 35
}

test "every figure that's sent about an item's past is the same after the clock is set back" (
  cuts: Cuts,
  step: Step,
) with scenarios {
  play(() => {
    rice = list_item(seller("sari"), "Rice", 100_000)
    key = submitted(signed_in("sari"), rice, terms(50_000, 2, 12))
    for i, cut in cuts {
      wait_past(march(2 + i))
      reprice(signed_in("sari"), rice, 99_000 - 1_000 * cut + i)
    }

    before = figures(key)
    scenarios.move_clock(-step.length)
    expect figures(key) == before
  })
}

// The prices in the page's table, the card's trend, and each lowest price that's given.
fn figures(key: OfferKey) -> List<List<Int>> {
  sari = signed_in("sari")
  (page, offer) =
    (sari.send(Server.market.item(key.0)), sari.send(Server.offer_views.one(key.0, key.1)))
  [
    periods.between(page.history, Moment.epoch(), page.as_of).map(period => period.price),
    periods.between(offer.history, Moment.epoch(), offer.as_of).map(period => period.price),
    copy sari.send(Server.market.browse(Filter {})).cards[0].trend,
    [
      page.recent_low,
      sari.send(Server.listings.one(key.0)).recent_low,
      offer.offer.sale.lowest_before,
    ],
  ]
}
