// Bonds and seatings that several files of tests use.
import random
import ./bats { Bat }
import ./bonds { Bonds }
import ./perches { Seating }

pub fn befriend(edit bonds: Bonds, bat: Bat, other: Bat) {
  bonds.note_grooming(bat, other)
  bonds.note_favor(bat, other)
  bonds.note_favor(other, bat)
}

pub fn with_friends(friends: [(Bat, Bat)]) -> Bonds {
  var bonds = Bonds()
  for (bat, other) in friends {
    bonds.note_favor(bat, other)
    bonds.note_favor(other, bat)
  }

  bonds
}

// With their kin, these make one ring of four and one of five.
pub fn two_rings() -> Bonds {
  with_friends([
    (:bruma, :eco), (:fresa, :alba), (:dulce, :greta), (:greta, :haba), (:haba, :isla),
    (:isla, :canela),
  ])
}

// The keeper may put a group in any order.
pub fn shuffled(seed: Int) -> List<Bat> {
  var order: List<Bat> = Bat.all
  var rng = random.new(seed)
  rng.shuffle(edit order)
  order
}

// A seating that begins with these bats.
pub fn hung(order: [Bat]) -> Seating {
  var seating = Seating()
  for at, bat in order { seating.swap(bat, seating.places[at]) }
  seating
}

pub fn shuffled_seating(edit rng: random.Rng) -> Seating {
  var order: List<Bat> = Bat.all
  rng.shuffle(edit order)
  var seating = hung(order)
  for gap in 0..2 { seating.set_gap(gap, rng.below(2) == 0) }
  seating
}

// The ways to hang three bats on each perch, with each gap open or closed.
pub fn every_seating() -> List<Seating> {
  var found = List<Seating>()
  for first in trios(Bat.all) {
    for middle in trios(Bat.all.filter(bat => not first.has(bat))) {
      var seating = hung(first + middle)
      for closed in 0..4 {
        seating.set_gap(0, closed % 2 == 1)
        seating.set_gap(1, closed >= 2)
        found.push(seating)
      }
    }
  }

  found
}

fn trios(among: [Bat]) -> List<List<Bat>> {
  var found = List<List<Bat>>()
  for at, bat in among {
    for (second, third) in bats.pairs(among[at + 1..]) { found.push([bat, second, third]) }
  }

  found
}

expect every_seating().size == 1680 * 4
