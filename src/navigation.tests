// The links in the site's navigation.
import test_tabs { BrowserTab, css, open_tab }
import server/scenarios
import ./account { joined, signed_in }
import ./listings { list_item }
import ./main { play }
import ./shops { seller }

test "Sale board opens the board from an item's page" with scenarios, test_tabs {
  play(() => {
    _ = list_item(seller("sari"), "Kopi", 100_000)
    tab = open_tab("/items/1")
    tab.click("Sale board")
    expect tab.address() == "/" and tab.texts(css(".item-card h2")) == ["Kopi"]
  })
}
