// What a new shop, city, item or campaign may be called.
import test_tabs { css }
import server/scenarios { TestClient, stored_rows }
import ./campaigns
import ./scenes { joined, list_item, plan, play, seller, signed_in }
import ./shops { Shop }

type Named = shop | city | item | campaign

// Someone who may give that name.
fn namer(named: Named) -> TestClient {
  match named {
    :shop | :city => joined("budi")
    :item => seller("budi")
    :campaign => signed_in("admin")
  }
}

fn give_name(client: TestClient, named: Named, name: Str) {
  match named {
    :shop => client.send(Server.shops.open(Shop { name, city: "Solo" }))
    :city => client.send(Server.shops.open(Shop { name: "Toko Budi", city: name }))
    :item => _ = list_item(client, name, 100_000)
    :campaign => _ = client.send(Server.campaigns.add(plan(name: name)))
  }
}

fn catalog_size() -> Int { stored_rows().count(row => row.table.starts_with("catalog")) }

fn expect_refusal(client: TestClient, named: Named, name: Str, reason: Str) {
  before = catalog_size()
  expect give_name(client, named, name) fails e
    and e.message.contains(reason)
    and e.field == if named is :city { "city" } else { "name" }
  expect catalog_size() == before
}

const for_a_mark = "can't have an invisible direction mark"
const for_no_ink = "needs something visible"

test "a name that's turned round, or shows as nothing, is refused with the reason" with scenarios {
  (named, backward) = each<(Named, Str)>(
    (:shop, "iraS okoT"),
    (:city, "oloS"),
    (:item, "ipoK"),
    (:campaign, "5.5 omorP"),
  )
  play(() => {
    _ = seller("sari")
    client = namer(named)
    expect_refusal(client, named, "\u{202e}{backward}\u{202c}", for_a_mark)
    expect_refusal(client, named, "\u{200e}", for_a_mark)
    expect_refusal(client, named, "\u{3164}", for_no_ink)
  })
}

test "a name in Arabic letters, or with a joined emoji, is accepted" with scenarios {
  (named, name) = (each(Named.all), each("Sajadah سجادة", "👩\u{200d}🍳 Celemek"))
  play(() => {
    client = namer(named)
    before = catalog_size()
    give_name(client, named, name)
    expect catalog_size() > before
  })
}

test "the form for a shop says which of its fields was refused" with scenarios, test_tabs {
  play(() => {
    tab = joined("budi").open_tab("/shop")
    tab.type("Shop name", "Toko Budi")
    tab.type("City", "\u{3164}")
    tab.click("Open my shop")
    expect tab.screen().contains(for_no_ink) and tab.attribute("City", "aria-invalid") == "true"
    expect tab.texts(css("h1")) == ["Open a shop"]
  })
}
