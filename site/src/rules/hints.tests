import random
import ./bonds { Bonds }
import ./drawn { Pasts, bonds_from }
import ./hunts
import ./roost { Roost, with_bonds, with_lean_bats }
import ./samples { befriend, every_seating, hung }

// Isla needs three, and Alba, Canela and Eco would each give her one. Their families are hungry
// too.
test "a bat whom only two perches can feed doesn't need the keeper, though a rival may go hungry" {
  var bonds = Bonds()
  for giver in [Bat.alba, :canela, :eco] { bonds.note_grooming(giver, :isla) }
  hungry: List<Bat> = [:bruma, :dulce, :fresa, :isla]
  night = with_lean_bats(bonds, hungry).hunt(hungry)
  var seating = hung([:isla, :alba, :canela, :eco, :greta, :haba])
  expect for_bat(night.until_dawn(seating), :isla) == [:out_of_reach([:eco])]
  seating.set_gap(0, true)
  expect for_bat(night.until_dawn(seating), :isla).is_empty()
}

test "the lines, and the names in each, go by the alphabet and not by who is fed first" {
  var bonds = Bonds()
  for giver in [Bat.alba, :haba] { bonds.note_grooming(giver, :isla) }

  // Haba trusts Greta most, and so feeds her before Alba feeds anyone.
  for _ in 0..3 { befriend(edit bonds, :haba, :greta) }
  befriend(edit bonds, :haba, :eco)
  var together = hung([:isla, :haba, :greta, :eco, :bruma, :alba])
  together.set_gap(0, true)
  night = with_lean_bats(bonds, [:bruma, :isla]).hunt([:bruma, :eco, :greta, :isla])
  dawn = night.until_dawn(together)
  expect dawn.gifts.filter(gift => gift.giver == :haba).map(gift => gift.taker) == [:greta, :eco]
  expect for_bat(dawn, :isla)
    == [:feeds_first(:alba, [:bruma]), :feeds_first(:haba, [:eco, :greta]), :needs_feed(1)]
}

test "a giver who has only one portion left for a friend is named for the one that she fed" {
  var bonds = Bonds()
  befriend(edit bonds, :alba, :eco)
  night = with_lean_bats(bonds, [:eco]).hunt([:bruma, :eco, :fresa])
  dawn = night.until_dawn(hung([:alba, :bruma, :eco]))
  expect reading.gifts_to(dawn, :eco).map(gift => gift.portions) == [1]
  expect for_bat(dawn, :eco) == [:feeds_first(:alba, [:bruma]), :needs_feed(1)]
}

fn befriends(dawn: Dawn, debtor: Bat, bat: Bat) -> Bool {
  not dawn.night.bonds.between(debtor, bat).is_lasting()
    and dawn.roost.bonds.between(debtor, bat).is_lasting()
}

test "the hint names just the debtors whom another seating would let repay" (
  seed: Int,
  keeper: Int,
) {
  set_time_limit(120s)
  seatings = every_seating()
  var rng = random.new(keeper), roost = Roost(), order: List<Bat> = Bat.all
  for unlucky in hunts.unlucky_bats(seed) {
    var night = roost.hunt(unlucky)
    night.hand_feed(Bat.all[rng.below(9)])
    rng.shuffle(edit order)
    var now = hung(order)
    for gap in 0..2 { now.set_gap(gap, rng.below(2) == 0) }
    dawn = night.until_dawn(now)
    for bat in night.missed {
      expect missed_chances(dawn, bat) == Bat.all.filter(debtor => {
        night.bonds.between(debtor, bat).owes()
          and not night.bonds.between(debtor, bat).is_lasting()
          and not befriends(dawn, debtor, bat)
          and night.bellies[Int(bat)] < 3 < night.bellies[Int(debtor)]  // This saves a long search.
          and seatings.any(seating => befriends(night.until_dawn(seating), debtor, bat))
      })
    }

    roost = dawn.roost
  }
}

// Random seasons leave most bats out of each other's way. Here nobody is: each of the others is
// either a friend who'd feed the hungry bat first, or a hungry friend of her debtor.
test "the hint agrees with a search of every seating when the roost is thick with friends" (
  pasts: Pasts,
  seed: Int,
) {
  set_time_limit(120s)
  var rng = random.new(seed), order: List<Bat> = Bat.all
  rng.shuffle(edit order)
  (debtor, bat, others) = (order[0], order[1], order[2..])
  if bats.are_kin(debtor, bat) { return }
  dependents = others[..rng.below(4)]

  var drawn = pasts
  for at, pair in bats.pairs(Bat.all) {
    if pair == (bat, debtor) { drawn[at] = :fed(done: 1, had: 0) }
    if pair == (debtor, bat) { drawn[at] = :fed(done: 0, had: 1) }
    for other in others {
      friend = if dependents.has(other) { debtor } else { bat }
      if pair == (other, friend) or pair == (friend, other) { drawn[at] = :fed(done: 1, had: 1) }
    }
  }

  night = with_lean_bats(bonds_from(drawn), dependents).hunt(dependents + [bat])
  dawn = night.until_dawn(Seating())
  expect missed_chances(dawn, bat).has(debtor)
    == (not befriends(dawn, debtor, bat)
      and every_seating().any(seating => befriends(night.until_dawn(seating), debtor, bat)))
}

// Haba owes Isla a favor.
fn isla_with(friends: [Bat]) -> Roost {
  var bonds = Bonds()
  for bat in friends + [:haba] {
    bonds.note_grooming(:isla, bat)
    bonds.note_favor(:isla, bat)
  }

  for bat in friends { bonds.note_favor(bat, :isla) }
  with_bonds(bonds)
}

test "nobody could repay a bat whom the keeper has fed enough" {
  var night = isla_with([]).hunt([:isla])
  expect missed_chances(night.until_dawn(Seating()), :isla) == [:haba]
  night.hand_feed(:isla)
  expect missed_chances(night.until_dawn(Seating()), :isla).is_empty()
}

test "nobody could repay a bat if whoever else hangs on their perch would feed her first" {
  crowded = isla_with(Bat.all[..7]).hunt([:isla])
  expect not every_seating().any(seating => befriends(crowded.until_dawn(seating), :haba, :isla))
  expect missed_chances(crowded.until_dawn(Seating()), :isla).is_empty()

  // Greta is a stranger, so she can take the third place.
  roomy = isla_with(Bat.all[..6]).hunt([:isla])
  expect missed_chances(roomy.until_dawn(Seating()), :isla) == [:haba]
}
