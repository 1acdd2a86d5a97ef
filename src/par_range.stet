// The pars that a session may deal, and how the command line writes them.

// Both ends are included.
pub data Pars { low: Int, high: Int } where 1 <= low <= high

pub Pars is Shown {
  fn text(self) -> Text {
    if @low == @high { "{@low}" } else { "{@low}-{@high}" }
  }
}

pub Pars is FromText {
  misfit = "has to be a par of at least 1, or a range of them such as 8-12"

  fn read(text: Str) -> Pars? {
    (first, last) = text.cut('-')
    low = try first.to_int()
    high = if last is some(digits) { try digits.parse_digits(10) } else { low }
    if 1 <= low <= high { Pars { low, high } } else { none }
  }
}
