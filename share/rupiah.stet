// Amounts of money, and the percentage between two of them. Nothing here uses a fraction.

pub type Rupiah = Int where 1 <= it <= 100_000_000_000

// The whole percentage by which `price` is below `reference`, or 0 if it isn't below.
pub fn percent_off(reference: Rupiah, price: Rupiah) -> Int {
  claim 0 <= result < 100
  claim if price >= reference { result == 0 }

  // It's never more than the true reduction, and one more would be.
  claim if price < reference {
    result * reference <= (reference - price) * 100 < (result + 1) * reference
  }

  if price >= reference { 0 } else { (reference - price) * 100 / reference }
}

// The highest price that's at least `percent` below `reference`, if there's any.
pub fn reduced(reference: Rupiah, percent: Int) -> Rupiah? {
  require 1 <= percent <= 100
  claim every price: Rupiah {
    (percent_off(reference, price) >= percent) == (result is some(highest) and price <= highest)
  }

  Rupiah.of(reference * (100 - percent) / 100)
}

// Writes an amount as Indonesians do, as in "Rp 1.250.000".
pub fn text(amount: Int) -> Text { "Rp {grouped(amount)}" }

fn grouped(amount: Int) -> Text { amount.with_commas().replace(",", ".") }

// A price in a form. A plain number won't do, since a field would take the dot in "150.000" for a
// decimal point.
pub data TypedPrice { amount: Rupiah }

pub TypedPrice is Shown {
  fn text(self) -> Text { "{grouped(@amount)}" }
}

pub TypedPrice is FromText {
  misfit = "must be whole rupiah, such as 150.000"

  fn read(typed: Str) -> TypedPrice? {
    lower = typed.trim().lower_ascii()
    rest = lower.strip_prefix("rp.") else lower.strip_prefix("rp") else lower[..]
    number = (rest.strip_suffix(",-") else rest).trim()
    amount = try Rupiah.of(try number.replace(".", "").parse_digits(10))

    // A dot anywhere else, as in "150.00", is a slip or a fraction.
    if number.has('.') and number != grouped(amount) { return none }
    TypedPrice { amount }
  }
}
