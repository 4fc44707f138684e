// The nine bats, and which of them are family.
import json { Json }

pub const bat_count = 9

pub table Bat | label: Str | is_young: Bool | story: Str {
  alba        | "Alba"     | false          | "The oldest of the roost, and gray to the ears."
  bruma       | "Bruma"    | true           | "Still learning to land on a cow without waking it."
  canela      | "Canela"   | false          | "First out at dusk, and loud about it."
  dulce       | "Dulce"    | false          | "Would groom a pine cone if it hung still."
  eco         | "Eco"      | false          | "Tore an ear on a fence, and flies no worse for it."
  fresa       | "Fresa"    | true           | "Born in the sanctuary, and has never seen a cave."
  greta       | "Greta"    | false          | "Found alone in a church roof. She watches everyone."
  haba        | "Haba"     | true           | "An orphan who arrived in a shoebox."
  isla        | "Isla"     | false          | "The last of a roost whose tree was felled."
}

pub Bat is Json

// A bat's position in any list that has an entry for each of them.
pub fn Bat.index(self) -> Int {
  claim 0 <= result < bat_count

  Int(self)
}

pub type Kinship = mother | daughter | sister

// What `other` is to `bat`.
pub table kinship(bat: Bat, other: Bat) -> Kinship? {
  :alba   | :bruma  => :daughter
  :bruma  | :alba   => :mother
  :canela | :dulce  => :sister
  :dulce  | :canela => :sister
  :eco    | :fresa  => :daughter
  :fresa  | :eco    => :mother
  _       | _       => none
}

pub fn are_kin(bat: Bat, other: Bat) -> Bool { kinship(bat, other) is not none }

claim every bat: Bat {
  every other: Bat { are_kin(bat, other) == are_kin(other, bat) }
}

claim every bat: Bat { not are_kin(bat, bat) }

// How often these two are listed together, either way around.
pub spec fn times_paired(listed: [(Bat, Bat)], bat: Bat, other: Bat) -> Int {
  listed.count(pair => pair == (bat, other)) + listed.count(pair => pair == (other, bat))
}

// Every way to pick two of these bats, once each and in their order.
pub fn pairs(bats: [Bat]) -> List<(Bat, Bat)> {
  claim every bat: Bat {
    every other: Bat {
      if bats.all_distinct(it => it) {
        times_paired(result, bat, other) == Int(bat != other and bats.has(bat) and bats.has(other))
      }
    }
  }

  claim every later in 0..bats.size {
    every earlier in 0..later { result.has((bats[earlier], bats[later])) }
  }

  var found = List<(Bat, Bat)>()
  for at, bat in bats {
    invariant every one: Bat {
      every two: Bat {
        if bats.all_distinct(it => it) {
          times_paired(found, one, two) == Int(
            one != two
              and bats.has(one)
              and bats.has(two)
              and (bats[..at].has(one) or bats[..at].has(two))
          )
        }
      }
    }

    invariant every second in 0..bats.size {
      every first in 0..min(second, at) { found.has((bats[first], bats[second])) }
    }

    spec before = found
    later = bats[at + 1..]
    for done, other in later {
      invariant every one: Bat {
        every two: Bat {
          if bats.all_distinct(it => it) {
            times_paired(found, one, two)
              == times_paired(before, one, two)
                + Int(one == bat and later[..done].has(two))
                + Int(two == bat and later[..done].has(one))
          }
        }
      }

      found.push((bat, other))
    }
  }

  found
}

// Every way to pick this many of the nine, once each.
pub fn selections(count: Int) -> List<List<Bat>> {
  var found = List<List<Bat>>()
  for chosen in 0..(1 << bat_count) {
    picked = Bat.all.filter(bat => (chosen >> bat.index()) & 1 == 1)
    if picked.size == count { found.push(picked) }
  }

  found
}

// There are just this many, so if none is repeated, none is missing.
test "the selections are all there, and all different" {
  (count, ways) = each((3, 84), (5, 126), (6, 84), (9, 1))
  found = selections(count)
  expect found.size == ways and Set.of(found).size == ways
  expect found.all(
    picked => picked.size == count and picked == Bat.all.filter(bat => picked.has(bat))
  )
}

expect pairs([:alba, :eco, :isla]) == [(:alba, :eco), (:alba, :isla), (:eco, :isla)]
expect Bat.all.size == bat_count

// Ties in sharing go by the alphabet, and the rule finds that order from a bat's index.
expect Bat.all.map(bat => Text(bat.label)) == Bat.all.map(bat => Text(bat.label)).sorted()
