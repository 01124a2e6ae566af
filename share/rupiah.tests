test "a percentage is rounded down" {
  expect percent_off(100_000, 80_000) == 20
  expect percent_off(100_000, 80_001) == 19
  expect percent_off(100_000, 99_001) == 0
  expect percent_off(100_000, 120_000) == 0
  expect percent_off(100_000_000_000, 1) == 99
}

test "a reduced price is rounded down" {
  expect reduced(100_000, 20) == 80_000 and reduced(99_999, 20) == 79_999
  expect reduced(99_999, 25) == 74_999 and reduced(100_000_000_000, 1) == 99_000_000_000
  expect reduced(1, 1) is none and reduced(100_000, 100) is none
}

test "thousands are set apart by dots" {
  expect text(500) == "Rp 500" and text(1_250_000) == "Rp 1.250.000"
}

test "a price can be typed in the usual ways" {
  expect TypedPrice.read(each("150000", "150.000", " Rp 150.000 ", "Rp150000"))?.amount == 150_000
}

test "a price can be typed as it's written on a shelf" {
  typed = each("Rp. 150.000", "rp 150.000", "150.000,-", "RP.150000", "Rp. 150.000,- ")
  expect TypedPrice.read(typed)?.amount == 150_000
}

test "those marks don't let a fraction through, or stand for a price" {
  typed = each("150.000,50", "Rp 150,000,-", "150.00,-", "150.000,", "150-", "Rp.,-", "Rp..150")
  expect TypedPrice.read(typed) is none
}

test "a price that's unclear or out of range isn't guessed at" {
  typed = each("", "0", "-5", "150.00", "1.5", "150,000", "150rb", ".150", "100.000.000.001")
  expect TypedPrice.read(typed) is none
}

test "a price reads back as it's shown" (amount: Rupiah) {
  expect TypedPrice.read("{TypedPrice { amount }}")?.amount == amount
}
