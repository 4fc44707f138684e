fn with_friends(friends: [(Bat, Bat)]) -> Bonds {
  var bonds = Bonds()
  for (bat, other) in friends {
    bonds.note_favor(bat, other)
    bonds.note_favor(other, bat)
  }

  bonds
}

// With their kin, these make one ring of four and one of five.
fn two_rings() -> Bonds {
  with_friends([
    (:bruma, :eco), (:fresa, :alba), (:dulce, :greta), (:greta, :haba), (:haba, :isla),
    (:isla, :canela),
  ])
}

expect all_splits().size == 126 and all_splits().all(groups => groups.fit())

test "family alone keeps nobody safe, since both may have the same bad night" {
  expect weak_spot(Bonds(), [:alba, :bruma, :eco, :isla], :bruma) == :alba
  expect weak_spot(Bonds(), [:alba, :bruma, :eco, :isla], :isla) == :isla
  expect best_groups(Bonds()).safe_bats(Bonds()).is_empty()
}

test "a bat on her own isn't safe" { expect weak_spot(two_rings(), [:alba], :alba) == :alba }

test "rings of trust keep everyone safe, if they're kept whole" {
  bonds = two_rings()
  expect best_groups(bonds).at(:well) == [:alba, :bruma, :eco, :fresa]
  expect best_groups(bonds).safe_bats(bonds).size == 9
  expect Groups([:alba, :bruma, :eco, :fresa, :haba]).safe_bats(bonds)
    == [:alba, :bruma, :eco, :fresa, :canela, :dulce]
}

test "two allies aren't enough if two hungry bats lean on the same one" {
  bonds = with_friends([(:greta, :haba), (:haba, :isla), (:isla, :greta)])
  night = hardest_night(bonds, [:greta, :haba, :isla]) else panic("three bats make a pair")
  expect night.unlucky == [:greta, :haba] and night.left_out == [:haba]
  expect night.gifts == [Gift { giver: :isla, taker: :greta, portions: 2 }]
}

test "a bat who's called safe has two allies in her group" (
  friends: List<(Bat, Bat)>,
  at_fig: List<Bat>,
) {
  bonds = with_friends(friends)
  groups = Groups(at_fig)
  for bat in groups.safe_bats(bonds) {
    group = groups.at(if at_fig.has(bat) { :fig } else { :well })
    expect bonds.allies(bat).count(ally => ally != bat and group.has(ally)) >= 2
  }
}

test "a move can overfill a site" {
  var groups = Groups([:alba, :bruma, :canela, :dulce, :eco])
  groups.move(:isla, :fig, 1)
  expect groups.at(:fig) == [:alba, :isla, :bruma, :canela, :dulce, :eco] and not groups.fit()
  groups.move(:alba, :well, 99)
  expect groups.at(:well) == [:fresa, :greta, :haba, :alba] and groups.fit()
}
