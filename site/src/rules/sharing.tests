import ./drawn { Pasts, bonds_from }
import ./samples { befriend }

const whole_roost: List<Huddle> = [Bat.all]

test "a mother gives all that she can spare, and no more" {
  var bellies: Bellies = [5, 0, 5, 5, 5, 5, 5, 5, 5]
  gifts = share(edit bellies, Bonds(), whole_roost)
  expect gifts == [Gift { giver: :alba, taker: :bruma, portions: 2 }]
  expect bellies == [3, 2, 5, 5, 5, 5, 5, 5, 5]
}

test "food doesn't reach another huddle" {
  var bellies: Bellies = [5, 0, 5, 5, 5, 5, 5, 5, 5]
  expect share(edit bellies, Bonds(), [[:alba, :canela], [:bruma, :dulce]]).is_empty()
}

test "grooming partners give one portion each" {
  var bonds = Bonds()
  bonds.note_grooming(:greta, :isla)
  bonds.note_grooming(:haba, :isla)
  var bellies: Bellies = [5, 5, 5, 5, 5, 5, 5, 5, 0]
  _ = share(edit bellies, bonds, whole_roost)
  expect bellies == [5, 5, 5, 5, 5, 5, 4, 4, 2]
}

test "with one portion to spare, a bat repays a favor before she feeds a grooming partner" {
  var bonds = Bonds()
  bonds.note_grooming(:greta, :haba)
  bonds.note_grooming(:greta, :isla)
  bonds.note_favor(:isla, :greta)
  var bellies: Bellies = [5, 5, 5, 5, 5, 5, 4, 2, 2]
  expect share(edit bellies, bonds, whole_roost)
    == [Gift { giver: :greta, taker: :isla, portions: 1 }]
}

test "an old friend gets there first, and leaves a new acquaintance nothing to do" {
  var bonds = Bonds()
  bonds.note_grooming(:alba, :isla)
  befriend(edit bonds, :haba, :isla)
  var bellies: Bellies = [5, 5, 5, 5, 5, 5, 5, 5, 1]
  expect share(edit bellies, bonds, whole_roost)
    == [Gift { giver: :haba, taker: :isla, portions: 2 }]
}

test "of two givers who trust her alike, the first in the alphabet earns the favor" {
  var bonds = Bonds()
  bonds.note_grooming(:haba, :isla)
  bonds.note_grooming(:greta, :isla)
  var bellies: Bellies = [5, 5, 5, 5, 5, 5, 5, 5, 2]
  expect share(edit bellies, bonds, [[:isla, :haba, :greta]])
    == [Gift { giver: :greta, taker: :isla, portions: 1 }]
}

test "two bats who are listed together twice still share only once" {
  var bonds = Bonds()
  bonds.note_grooming(:haba, :isla)
  var bellies: Bellies = [5, 5, 5, 5, 5, 5, 5, 5, 0]
  expect share(edit bellies, bonds, [[:haba, :isla, :haba], [:isla, :haba]])
    == [Gift { giver: :haba, taker: :isla, portions: 1 }]
}

type Memory = groomed(Bat, Bat) | fed(Bat, Bat)

// The slow way: hand over one portion at a time, always between the most trusting pair that can.
// Returns each portion's giver and taker.
fn share_slowly(edit bellies: Bellies, bonds: Bonds, huddle: [Bat]) -> List<(Bat, Bat)> {
  var handed = List<(Bat, Bat)>()
  loop {
    var best: (Bat, Bat)? = none, most_trust = -1
    for giver in Bat.all.filter(bat => huddle.has(bat) and bellies[Int(bat)] > 3) {
      for taker in Bat.all.filter(bat => huddle.has(bat) and bellies[Int(bat)] < 3) {
        bond = bonds.between(giver, taker)
        is_willing = handed.count(pair => pair == (giver, taker)) < bond.generosity()
        if is_willing and bond.trust() > most_trust {
          best = (giver, taker)
          most_trust = bond.trust()
        }
      }
    }

    (from, to) = best else return handed
    bellies[Int(from)] -= 1
    bellies[Int(to)] += 1
    handed.push((from, to))
  }
}

fn expect_agreement(before: Bellies, bonds: Bonds, apart: List<Bat>) {
  huddles = [Bat.all.filter(bat => not apart.has(bat)), apart]
  var quick = before, slow = before
  gifts = share(edit quick, bonds, huddles)
  for huddle in huddles {
    handed = gifts
      .filter(gift => huddle.has(gift.giver))
      .flat_map(gift => List.filled(gift.portions, (gift.giver, gift.taker)))
    expect handed == share_slowly(edit slow, bonds, huddle)
  }

  expect quick == slow
}

test "sharing agrees with handing over one portion at a time" (
  before: Bellies,
  memories: List<Memory>,
  apart: List<Bat>,
) {
  var bonds = Bonds()
  for memory in memories {
    match memory {
      :groomed(bat, other) => bonds.note_grooming(bat, other)
      :fed(giver, taker) => bonds.note_favor(giver, taker)
    }
  }

  expect_agreement(before, bonds, apart)
}

test "they also agree when most bats have a past, and many compete for each favor" (
  before: Bellies,
  pasts: Pasts,
  apart: List<Bat>,
) {
  expect_agreement(before, bonds_from(pasts), apart)
}
