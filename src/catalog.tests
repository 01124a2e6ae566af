// Two names are the same if a shopper would read them as the same.

fn catalog_with(name: ShopName) -> Catalog {
  var catalog = Catalog {}
  catalog.shops.insert("ann", Shop { name, city: "Solo" })
  catalog.items.insert(1, Item { seller_id: "ann", name: copy name, kind: :staples })
  catalog
}

// Whether the name is taken among shops, and among Ann's items.
fn is_taken(catalog: Catalog, name: Str) -> (Bool, Bool) {
  (catalog.count_shops_named(name) > 0, not catalog.items_named("ann", name).is_empty())
}

fn chars_with(property: Str) -> List<Char> {
  ranges = unicode.property_ranges(property) else panic("Unicode has that property")
  var found = List<Char>()
  for range in ranges.chunks(2) {
    for code in range[0]..=range[1] { found.push(Char.of(code) else panic("that's a character")) }
  }

  found
}

// The last are an empty Braille cell, and the four others that Chromium draws as nothing.
fn inkless_chars() -> List<Char> {
  ["White_Space", "Default_Ignorable_Code_Point", "Cc"].flat_map(chars_with)
    + ['\u{2800}', '\u{fff9}', '\u{fffa}', '\u{fffb}', '\u{fffc}']
}

test "no character without ink makes a name free" {
  catalog = catalog_with("Toko Sari")
  for c in inkless_chars() {
    for name in ["{c}Toko Sari", "To{c}ko Sari", "Toko {c}Sari", "Toko{c}Sari", "Toko Sari{c}"] {
      expect is_taken(catalog, name) == (true, true)
    }
  }
}

test "nor do several, anywhere in any name" (name: ShopName, gaps: List<(u8, u16)>) {
  inkless = inkless_chars()
  var chars = List<Char>()
  for c in name.chars { chars.push(c) }
  for (place, choice) in gaps {
    chars.insert(Int(place) % (chars.size + 1), inkless[Int(choice) % inkless.size])
  }

  expect is_taken(catalog_with(name), chars.map(c => "{c}").join("")) == (true, true)
}

test "nor does another style of the same letters" {
  name = each("KOPI CAFÉ 5", "Kopi Cafe\u{301} 5", "Ｋｏｐｉ Café ５", "𝖪𝗈𝗉𝗂 Café 𝟧")
  expect is_taken(catalog_with("Kopi Café 5"), name) == (true, true)
}

test "a name that reads differently is free" {
  name = each("Kopi Cafe 1,5", "Kopi Café 15", "Kopi Café 1,6", "Kopi Café", "Kopi Café 1,5 ☕")
  expect is_taken(catalog_with("Kopi Café 1,5"), name) == (false, false)
}

test "every Cyrillic or Greek letter is found, wherever it is" {
  letters = Set.of(chars_with("Letter"))
  for c in ["Cyrillic", "Greek"].flat_map(chars_with).filter(c => letters.has(c)) {
    expect ["{c}", "{c}oko", "Toko s{c}ri", "Toko {c}"].all(has_cyrillic_or_greek)
  }

  // A mathematical bold capital alpha and small omicron, and the micro sign.
  expect has_cyrillic_or_greek(each("Toko \u{1d6a8}nn", "T\u{1d6d0}ko", "Toko \u{b5}"))
}

test "no Latin letter is taken for one, and nor is another script" {
  for c in chars_with("Latin") { expect not has_cyrillic_or_greek("Toko {c}") }
  expect not has_cyrillic_or_greek(each("Kafe\u{301} №1 ☕", "ꦠꦺꦴꦏꦺꦴ", "大华商店", "متجر"))
}

test "a name with something visible is legible unless it has one of Unicode's direction marks" {
  marks = Set.of(chars_with("Bidi_Control"))
  for c in inkless_chars() + marks.keys() {
    for name in ["{c}Toko", "To{c}ko", "Toko{c}"] { expect is_legible(name) == not marks.has(c) }
  }
}

test "no character without ink is legible by itself" {
  for c in inkless_chars() { expect not is_legible("{c}") }
}

test "nor are several together" (choices: List<u16>) {
  inkless = inkless_chars()
  expect not is_legible(choices.map(choice => "{inkless[Int(choice) % inkless.size]}").join(""))
}

test "one letter, digit or picture is enough, in any script" {
  expect is_legible(each("a", "5", "-", "☕", "ꦠ", "华", "م", "א", "\u{3164}a"))
}
