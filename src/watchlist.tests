import test_tabs { css, open_tab }
import server/scenarios { becomes_true }
import ./listings
import ./scenes { join_by_form, joined, list_item, play, reprice, seller }

test "a shopper watches items, and sees how each price has moved since" with scenarios, test_tabs {
  play(() => {
    (sari, ani) = (seller("sari"), joined("ani"))
    tab = ani.open_tab("/watchlist")
    expect tab.has_text(css(".empty"), "You aren't watching anything")
    for name in ["Rice", "Tea", "Salt", "Gone"] {
      tab.visit("/items/{list_item(sari, name, 100_000)}")
      tab.click("Watch this price")
    }

    reprice(sari, 1, 130_000)
    reprice(sari, 2, 95_000)
    sari.send(Server.listings.retire(4))
    ani.send(Server.watchlist.add(1))  // A second device that's behind doesn't start it over.
    tab.click("Watchlist")
    expect tab.texts(css(".item-card h2")) == ["Salt", "Tea", "Rice"]
    expect tab.texts(css(".movement"))
      == ["Same as on 1 Mar", "Rp 5.000 less than on 1 Mar", "Rp 30.000 more than on 1 Mar"]
    expect sari.send(Server.watchlist.list()).is_empty()

    tab.click("Tea")
    tab.click("Stop watching")
    tab.click("Watchlist")
    expect tab.texts(css(".item-card h2")) == ["Salt", "Rice"]
  })
}

test "a visitor who wants to watch an item joins without losing their place"
    with scenarios, test_tabs {
  play(() => {
    tab = open_tab("/items/{list_item(seller("sari"), "Rice", 100_000)}")
    tab.click("Watch this price")
    join_by_form(tab, "ani")
    tab.click("Watch this price")
    expect tab.is_visible("Stop watching")
  })
}
