test "strangers share nothing until they've groomed, and then one portion" {
  var bonds = Bonds()
  expect bonds.between(:isla, :greta).generosity() == 0
  bonds.note_grooming(:isla, :greta)
  expect bonds.between(:isla, :greta).generosity() == 1
  expect bonds.between(:greta, :isla).generosity() == 1
  expect bonds.between(:greta, :haba).generosity() == 0
}

test "a favor makes a friendship only once it's repaid" {
  var bonds = Bonds()
  for _ in 0..2 { bonds.note_favor(:greta, :isla) }
  expect bonds.between(:isla, :greta).owes() and not bonds.between(:greta, :isla).owes()
  expect bonds.friendship_count() == 0
  bonds.note_favor(:isla, :greta)
  expect bonds.friendship_count() == 1
  expect bonds.allies(:greta) == [:isla] and bonds.allies(:isla) == [:greta]
}

test "family are allies from the start, and aren't counted as friendships" {
  var bonds = Bonds()
  expect bonds.allies(:alba) == [:bruma]
  bonds.note_favor(:alba, :bruma)
  bonds.note_favor(:bruma, :alba)
  expect bonds.friendship_count() == 0
}

test "trust grows with each repaid favor, until a friend comes before family" {
  expect Bond { days_groomed: 9 }.trust() == 1
  expect Bond { days_groomed: 2, favors_done: 1 }.trust() == 1
  expect Bond { days_groomed: 2, favors_had: 1 }.trust() == 2
  expect Bond { days_groomed: 2, favors_done: 1, favors_had: 1 }.trust() == 3
  expect Bond { days_groomed: 2, is_kin: true }.trust() == 5
  expect Bond { days_groomed: 2, favors_done: 3, favors_had: 3 }.trust() == 7
}

test "the journey leaves only family and friends willing to share" {
  var bonds = Bonds()
  bonds.note_grooming(:greta, :haba)
  bonds.note_favor(:greta, :haba)
  bonds.note_favor(:greta, :isla)
  bonds.note_favor(:isla, :greta)
  wild = bonds.after_journey()
  expect wild.between(:haba, :greta) == Bond {}
  expect wild.between(:isla, :greta).generosity() == 2
  expect wild.between(:eco, :fresa).generosity() == 2
}
