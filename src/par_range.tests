expect Pars.read("1") == Pars { low: 1, high: 1 }
expect Pars.read("8-12") == Pars { low: 8, high: 12 }
expect Pars.read("5-5") == Pars { low: 5, high: 5 }

test "a par under 1, or a backward or malformed range, is refused" {
  expect Pars.read(
    each("0", "-3", "0-4", "5-4", "", "-", "3-", "3--5", "3-5-7", "3 - 5", "3..5", "x")
  ) is none
  expect Pars.read("1-9223372036854775808") is none
}
