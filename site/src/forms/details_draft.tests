const blank = draft_of(OurDetails {})

test "a line is trimmed, and then has at most 80 characters of any kind" {
  letter = each("x", "é", "🌷", "<")
  full = letter.repeat(80)
  expect DetailsDraft {
    name: " {full}\u{a0}",
    address: "\t{full}",
    account: "{full}\n",
    days_to_pay: " ",
  }.to_details() == OurDetails { name: full, address: full, account: full }

  wrong = each(letter.repeat(81), "Dijkweg 1\nAalsmeer", "Dijkweg 1\u{2028}Aalsmeer")
  for draft in [
    DetailsDraft { ..blank, name: wrong },
    DetailsDraft { ..blank, address: wrong },
    DetailsDraft { ..blank, account: wrong },
  ] {
    expect draft.to_details() fails Refusal { .. }
  }
}

test "days to pay is a whole number from 0 to 365" {
  for days in 0..=365 {
    expect DetailsDraft { ..blank, days_to_pay: " {days} " }.to_details().days_to_pay == days
  }

  for typed in ["-1", "−1", "366", "1.5", "1,5", "1e2", "1 4", "ten", "9".repeat(30)] {
    expect DetailsDraft { ..blank, days_to_pay: typed }.to_details() fails Refusal { .. }
  }
}
