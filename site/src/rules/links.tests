test "a number is in digits alone, from 1 to 9999" {
  for seed in 1..=9999 { expect read_seed("{seed}") == Seed.of(seed) }
  for text in ["042", "{"0".repeat(100)}42"] { expect read_seed(text) == 42 }

  // The last of these is 42 more than 2^64.
  for text in ["", "0", "000", "10000", "99999999999999999999", "18446744073709551658"] {
    expect read_seed(text) is none
  }

  for text in ["-3", "+3", "4.5", "4.0", "bat", "42a", " 42", "42 ", "1e3", "0x2a", "4_2", "４２"] {
    expect read_seed(text) is none
  }
}

test "a link is the page's address and the number" {
  for rest in ["", "?from=chat", "#top", "?season=7#top", "#top?season=7"] {
    expect to_season("https://bats.example/roost/{rest}", 42)
      == "https://bats.example/roost/?season=42"
  }
}
