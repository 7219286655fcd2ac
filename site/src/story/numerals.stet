// How a number's sign is written. The minus is a true one, and not a hyphen.

pub fn plain(amount: Int) -> Text {
  if amount < 0 { "−{-amount}" } else { "{amount}" }
}

// A change always has a sign, even if it's none at all.
pub fn signed(change: Int) -> Text {
  if change < 0 { plain(change) } else { "+{change}" }
}

expect [-2, 0, 3].map(amount => plain(amount)) == ["−2", "0", "3"]
expect [-2, 0, 3].map(change => signed(change)) == ["−2", "+0", "+3"]
