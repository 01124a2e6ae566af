// The links in the site's navigation.
import test_tabs { BrowserTab, css, open_tab }
import server/scenarios { TestClient, anonymous }
import ./scenes { invited, joined, list_item, play, seller, signed_in }

test "Sale board opens the board from an item's page" with scenarios, test_tabs {
  play(() => {
    _ = list_item(seller("sari"), "Kopi", 100_000)
    tab = open_tab("/items/1")
    tab.click("Sale board")
    expect tab.address() == "/" and tab.texts(css(".item-card h2")) == ["Kopi"]
  })
}

type Person = visitor | member | seller | manager | admin

fn client_of(person: Person) -> TestClient {
  match person {
    :visitor => anonymous()
    :member => joined("ani")
    :seller => seller("budi")
    :manager => invited("dewi", :manager).0
    :admin => signed_in("admin")
  }
}

// Each link, and the heading of the screen that it opens. A visitor is asked to sign in first.
fn links_of(person: Person) -> List<(Text, Text)> {
  own: List<(Text, Text)> = match person {
    :visitor => [("Watchlist", "Welcome"), ("Sell", "Welcome")]
    :member => [("Watchlist", "Your watchlist"), ("Sell", "Open a shop")]
    :seller => [("Watchlist", "Your watchlist"), ("My shop", "Toko budi")]
    :manager | :admin => [
      ("Watchlist", "Your watchlist"),
      ("Review", "Review offers"),
      ("Campaigns", "Campaigns"),
      ("People", "People"),
    ]
  }

  [("Sale board", "Holiday prices, honestly marked")] + own
}

fn expect_to_open(tab: BrowserTab, link: (Text, Text)) {
  (label, heading) = link
  tab.click(css("header nav a", text: label))
  expect tab.texts(css("h1")) == [heading]
  expect tab.texts(css("header nav a[aria-current]")) == [label]
}

test "every link opens its screen, from an item's page and from each other, for every role"
    with scenarios, test_tabs {
  set_time_limit(3m)
  (person, width) = (each(Person.all), each(1280, 390))
  play(() => {
    _ = list_item(seller("sari"), "Kopi", 100_000)
    (tab, links) = (client_of(person).open_tab("/"), links_of(person))
    tab.resize(width, 800)
    expect tab.texts(css("header nav a")) == links.map(link => link.0)
    for start in links {
      tab.visit("/items/1")
      expect_to_open(tab, start)
      for link in links {
        expect_to_open(tab, link)
        expect_to_open(tab, start)
      }
    }
  })
}
