// A well fed roost that already has these bonds.
pub fn with_bonds(bonds: Bonds) -> Roost { Roost { ..Roost(), bonds } }

// The same, but these bats have only what they need, so a failed hunt will leave them empty.
pub fn with_lean_bats(bonds: Bonds, lean: [Bat]) -> Roost {
  var bellies = Roost().bellies
  for bat in lean { bellies[bat.index()] = daily_need }
  Roost { ..Roost(), bonds, bellies }
}

test "a day costs three portions, and a meal fills the belly" {
  var seating = Seating()
  seating.swap(:bruma, :greta)
  first = Roost().hunt([:bruma])
  expect first.bellies == [5, 2, 5, 5, 5, 5, 5, 5, 5]
  dawn = first.until_dawn(seating)
  expect dawn.roost.bellies == [4, 3, 5, 5, 5, 5, 5, 5, 5]
  expect dawn.roost.hunt([:alba]).bellies == [1, 5, 5, 5, 5, 5, 5, 5, 5]
}

test "a bat whom nobody feeds goes into care, misses one night and comes back full" {
  first = Roost().hunt([:bruma]).until_dawn(Seating())
  expect first.roost.in_care == [:bruma]
  expect first.roost.bonds.between(:bruma, :haba).days_groomed == 0
  expect first.roost.bonds.between(:fresa, :haba).days_groomed == 1

  // She doesn't hunt from care, and can't feed her mother from there. Isla is a stranger.
  var together = Seating()
  together.swap(:bruma, :greta)
  together.swap(:isla, :eco)
  second = first.roost.hunt([:alba, :bruma]).until_dawn(together)
  expect second.night.missed == [:alba] and second.gifts.is_empty()
  expect second.roost.in_care == [:alba] and second.roost.bellies[1] == 5
}

test "hand feeding takes away the chance of a favor" {
  var night = Roost().hunt([:dulce])
  expect night.until_dawn(Seating()).roost.bonds.between(:dulce, :canela).owes()
  expect night.hand_feed(:dulce)
  expect not night.hand_feed(:dulce)
  dawn = night.until_dawn(Seating())
  expect dawn.gifts.is_empty() and dawn.roost.feed == 5
  expect not dawn.roost.bonds.between(:dulce, :canela).owes()
}

test "the feed runs out" {
  var night = Roost().hunt(Bat.all)
  for bat in Bat.all { night.hand_feed(bat) }
  expect night.feed == 0 and night.hand_fed.size == 6
  expect night.until_dawn(Seating()).roost.in_care == [:greta, :haba, :isla]
}

test "food crosses perches that are pushed together, but grooming doesn't" {
  var seating = Seating()
  seating.set_gap(0, true)
  dawn = Roost().hunt([:bruma]).until_dawn(seating)
  expect dawn.gifts == [Gift { giver: :alba, taker: :bruma, portions: 1 }]
  expect dawn.roost.bonds.between(:alba, :bruma).days_groomed == 0
  expect dawn.groomed.size == 9
}

test "two strangers become friends by grooming, a favor and its return" {
  var roost = Roost()
  nights: List<List<Bat>> = [[], [:greta], [:alba]]
  for unlucky in nights {
    expect roost.bonds.friendship_count() == 0
    roost = roost.hunt(unlucky).until_dawn(Seating()).roost
  }

  expect roost.bonds.allies(:greta) == [:alba]
}
