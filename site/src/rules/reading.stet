// What can be read off the roost: how two bats stand, what a gift means, and who now shares.
import ./bats { Bat }
import ./bonds { Bond }
import ./roost { Dawn, Night }
import ./sharing { Gift }

// The strongest thing that one bat is to another, strongest first.
pub type Tie = kin | friend | is_owed | owes | groomed | stranger

pub fn tie(bond: Bond) -> Tie {
  claim (result is :kin | :friend) == bond.is_lasting()

  if bond.is_kin { return :kin }
  if bond.is_friendship() { return :friend }
  if bond.owes() { return :owes }
  if bond.favors_done > 0 { return :is_owed }
  if bond.days_groomed > 0 { :groomed } else { :stranger }
}

pub type Meaning =
  | family
  | first_favor
  | another_favor
  | new_friendship
  | deeper_friendship
  | between_friends

// What a gift means, from the giver's side of the bond as it was before.
pub fn meaning(bond: Bond) -> Meaning {
  claim (result == :new_friendship)
    == (not bond.is_kin and bond.favors_had > 0 and bond.favors_done == 0)

  if bond.is_kin { return :family }
  if bond.is_friendship() {
    return if bond.owes() { :deeper_friendship } else { :between_friends }
  }

  if bond.owes() { return :new_friendship }
  if bond.favors_done > 0 { :another_favor } else { :first_favor }
}

pub fn meaning_of(dawn: Dawn, gift: Gift) -> Meaning {
  // The ledger announces a friendship just when one begins.
  claim if dawn.gifts.has(gift) {
    (result == :new_friendship)
      == (not dawn.night.bonds.between(gift.giver, gift.taker).is_friendship()
        and dawn.roost.bonds.between(gift.giver, gift.taker).is_friendship())
  }

  meaning(dawn.night.bonds.between(gift.giver, gift.taker))
}

pub fn gifts_to(dawn: Dawn, bat: Bat) -> List<Gift> { dawn.gifts.filter(gift => gift.taker == bat) }

pub fn feeds(dawn: Dawn, giver: Bat, taker: Bat) -> Bool {
  dawn.gifts.any(gift => gift.pair() == (giver, taker))
}

spec fn begin_to_share(dawn: Dawn, bat: Bat, other: Bat) -> Bool {
  dawn.night.bonds.between(bat, other).generosity() == 0
    and dawn.roost.bonds.between(bat, other).generosity() > 0
}

proof fn only_grooming_wins_over_a_stranger(dawn: Dawn, bat: Bat, other: Bat) {
  spec are_strangers = dawn.night.bonds.between(bat, other).generosity() == 0
  claim are_strangers == (dawn.night.bonds.between(other, bat).generosity() == 0)
  claim begin_to_share(dawn, bat, other)
    == (are_strangers and (dawn.groomed.has((bat, other)) or dawn.groomed.has((other, bat))))

  // Strangers give each other nothing, so no favor can have changed their bond.
  prove if are_strangers { not feeds(dawn, bat, other) and not feeds(dawn, other, bat) }
  prove (dawn.groomed.has((bat, other)) or dawn.groomed.has((other, bat)))
    == (bats.times_paired(dawn.groomed, bat, other) > 0)
}

// Pairs who groomed for the first time, and so will share from now on. Family always would.
pub fn new_partners(dawn: Dawn) -> List<(Bat, Bat)> {
  claim every bat: Bat {
    every other: Bat {
      (result.has((bat, other)) or result.has((other, bat))) == begin_to_share(dawn, bat, other)
    }
  } by {
    only_grooming_wins_over_a_stranger(dawn, bat, other)
  }

  dawn.groomed.filter(((bat, other)) => dawn.night.bonds.between(bat, other).generosity() == 0)
}

pub fn has_food_to_spare(night: Night, bat: Bat) -> Bool {
  not night.away.has(bat) and sharing.spare(night.bellies[bat.index()]) > 0
}

expect meaning(Bond { is_kin: true, favors_had: 1 }) == :family
expect meaning(Bond { days_groomed: 1 }) == :first_favor
expect meaning(Bond { favors_done: 1 }) == :another_favor
expect meaning(Bond { favors_had: 2 }) == :new_friendship
expect meaning(Bond { favors_done: 1, favors_had: 1 }) == :between_friends
expect meaning(Bond { favors_done: 1, favors_had: 2 }) == :deeper_friendship
