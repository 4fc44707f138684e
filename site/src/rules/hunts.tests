import ./season { Seed, last_seed }

fn luck(seed: Seed) -> Text {
  unlucky_bats(seed)
    .map(night => night.map(bat => Text(bat.label.first_bytes(1))).join(""))
    .join(" ")
}

// A save has only its season's number, so any change here would rewrite a keeper's past nights.
test "each season keeps the luck that it has always had" {
  expect luck(1) == "BD EH FG AHI ABC DFGI CEF BEF BD AHI ACEH BDG"
  expect luck(2) == "BD EH AF CGH BCI AEGH ADF DFI BG CEI ABFH ABH"
  expect luck(last_seed) == "BD EH FH ACI CFG DEFH AGI BDE AB GHI ACFG BEI"
}
