// What a new shop, city, item or campaign may be called.
import test_tabs { css }
import server/scenarios { TestClient, stored_rows }
import ./campaigns
import ./catalog { Catalog, Item, ShopName }
import ./scenes { joined, list_item, plan, play, seller, signed_in }
import ./shops { Shop }

// ## Two names are the same if a shopper would read them as the same

fn catalog_with(name: ShopName) -> Catalog {
  var saved = Catalog {}
  saved.shops.insert("ann", catalog.Shop { name, city: "Solo" })
  saved.items.insert(1, Item { seller_id: "ann", name: copy name, kind: :staples })
  saved
}

// Whether the name is taken among shops, and among Ann's items.
fn is_taken(saved: Catalog, name: Str) -> (Bool, Bool) {
  (saved.count_shops_named(name) > 0, not saved.items_named("ann", name).is_empty())
}

fn chars_with(property: Str) -> List<Char> {
  ranges = unicode.property_ranges(property) else panic("Unicode has that property")
  var found = List<Char>()
  for range in ranges.chunks(2) {
    for code in range[0]..=range[1] { found.push(Char.of(code) else panic("that's a character")) }
  }

  found
}

// The last are an empty Braille cell, and the four others that Chromium draws as nothing.
fn inkless_chars() -> List<Char> {
  ["White_Space", "Default_Ignorable_Code_Point", "Cc"].flat_map(chars_with)
    + ['\u{2800}', '\u{fff9}', '\u{fffa}', '\u{fffb}', '\u{fffc}']
}

test "no character without ink makes a name free" {
  saved = catalog_with("Toko Sari")
  for c in inkless_chars() {
    for name in ["{c}Toko Sari", "To{c}ko Sari", "Toko {c}Sari", "Toko{c}Sari", "Toko Sari{c}"] {
      expect is_taken(saved, name) == (true, true)
    }
  }
}

test "nor do several, anywhere in any name" (name: ShopName, gaps: List<(u8, u16)>) {
  inkless = inkless_chars()
  var chars = List<Char>()
  for c in name.chars { chars.push(c) }
  for (place, choice) in gaps {
    chars.insert(Int(place) % (chars.size + 1), inkless[Int(choice) % inkless.size])
  }

  expect is_taken(catalog_with(name), chars.map(c => "{c}").join("")) == (true, true)
}

test "nor does another style of the same letters" {
  name = each("KOPI CAFÉ 5", "Kopi Cafe\u{301} 5", "Ｋｏｐｉ Café ５", "𝖪𝗈𝗉𝗂 Café 𝟧")
  expect is_taken(catalog_with("Kopi Café 5"), name) == (true, true)
}

test "a name that reads differently is free" {
  name = each("Kopi Cafe 1,5", "Kopi Café 15", "Kopi Café 1,6", "Kopi Café", "Kopi Café 1,5 ☕")
  expect is_taken(catalog_with("Kopi Café 1,5"), name) == (false, false)
}

// ## The characters that a new name may have

test "every Cyrillic or Greek letter is found, wherever it is" {
  letters = Set.of(chars_with("Letter"))
  for c in ["Cyrillic", "Greek"].flat_map(chars_with).filter(c => letters.has(c)) {
    expect ["{c}", "{c}oko", "Toko s{c}ri", "Toko {c}"].all(has_cyrillic_or_greek)
  }

  // A mathematical bold capital alpha and small omicron, and the micro sign.
  expect has_cyrillic_or_greek(each("Toko \u{1d6a8}nn", "T\u{1d6d0}ko", "Toko \u{b5}"))
}

test "no Latin letter is taken for one, and nor is another script" {
  for c in chars_with("Latin") { expect not has_cyrillic_or_greek("Toko {c}") }
  expect not has_cyrillic_or_greek(each("Kafe\u{301} №1 ☕", "ꦠꦺꦴꦏꦺꦴ", "大华商店", "متجر"))
}

test "a name with something visible is legible unless it has one of Unicode's direction marks" {
  marks = Set.of(chars_with("Bidi_Control"))
  for c in inkless_chars() + marks.keys() {
    for name in ["{c}Toko", "To{c}ko", "Toko{c}"] { expect is_legible(name) == not marks.has(c) }
  }
}

test "no character without ink is legible by itself" {
  for c in inkless_chars() { expect not is_legible("{c}") }
}

test "nor are several together" (choices: List<u16>) {
  inkless = inkless_chars()
  expect not is_legible(choices.map(choice => "{inkless[Int(choice) % inkless.size]}").join(""))
}

test "one letter, digit or picture is enough, in any script" {
  expect is_legible(each("a", "5", "-", "☕", "ꦠ", "华", "م", "א", "\u{3164}a"))
}

// ## Giving a name

type Named = shop | city | item | campaign

// Someone who may give that name.
fn namer(named: Named) -> TestClient {
  match named {
    :shop | :city => joined("budi")
    :item => seller("budi")
    :campaign => signed_in("admin")
  }
}

fn give_name(client: TestClient, named: Named, name: Str) {
  match named {
    :shop => client.send(Server.shops.open(Shop { name, city: "Solo" }))
    :city => client.send(Server.shops.open(Shop { name: "Toko Budi", city: name }))
    :item => _ = list_item(client, name, 100_000)
    :campaign => _ = client.send(Server.campaigns.add(plan(name: name)))
  }
}

fn catalog_size() -> Int { stored_rows().count(row => row.table.starts_with("catalog")) }

fn expect_refusal(client: TestClient, named: Named, name: Str, reason: Str) {
  before = catalog_size()
  expect give_name(client, named, name) fails e
    and e.message.contains(reason)
    and e.field == if named is :city { "city" } else { "name" }
  expect catalog_size() == before
}

const for_a_mark = "can't have an invisible direction mark"
const for_no_ink = "needs something visible"

test "a name that's turned round, or shows as nothing, is refused with the reason" with scenarios {
  (named, backward) = each<(Named, Str)>(
    (:shop, "iraS okoT"),
    (:city, "oloS"),
    (:item, "ipoK"),
    (:campaign, "5.5 omorP"),
  )
  play(() => {
    _ = seller("sari")
    client = namer(named)
    expect_refusal(client, named, "\u{202e}{backward}\u{202c}", for_a_mark)
    expect_refusal(client, named, "\u{200e}", for_a_mark)
    expect_refusal(client, named, "\u{3164}", for_no_ink)
  })
}

test "a name in Arabic letters, or with a joined emoji, is accepted" with scenarios {
  (named, name) = (each(Named.all), each("Sajadah سجادة", "👩\u{200d}🍳 Celemek"))
  play(() => {
    client = namer(named)
    before = catalog_size()
    give_name(client, named, name)
    expect catalog_size() > before
  })
}

test "the form for a shop says which of its fields was refused" with scenarios, test_tabs {
  play(() => {
    tab = joined("budi").open_tab("/shop")
    tab.type("Shop name", "Toko Budi")
    tab.type("City", "\u{3164}")
    tab.click("Open my shop")
    expect tab.screen().contains(for_no_ink) and tab.attribute("City", "aria-invalid") == "true"
    expect tab.texts(css("h1")) == ["Open a shop"]
  })
}
