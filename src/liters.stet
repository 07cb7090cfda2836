// Amounts of fuel. They're exact, so that totals can be compared with `==`.

// Negative only as a change in a total.
pub type Liters = Decimal(3)

// One amount that a meter or a person reports. The top is far above any truck's lifetime, and is
// only there so that totals can't overflow.
pub type Volume = Liters where 0 <= it <= max_volume

pub const max_volume: Liters = 1_000_000_000_000

// Prints one decimal place, and more only where they aren't zeros.
pub fn figure(liters: Liters) -> Text {
  digits = liters.text().without_trailing_zeros()
  if digits.contains(".") { digits } else { "{digits}.0" }
}

test figure {
  0      => "0.0"
  1200   => "1200.0"
  412.3  => "412.3"
  -0.025 => "-0.025"
}
