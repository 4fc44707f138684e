// Advice at night: the fewest moves that meet the keeper's aim, and leave no bat shorter.
import ./bats { Bat }
import ./fairness { Supper }
import ./moves { Arrangement, Move, after_moves, arrangement_of, end_of, shortest_routes }
import ./one_way
import ./reading { feeds }
import ./roost { Dawn }
import ./sharing { daily_need, shortfall }

pub type Aim = reach_tomorrow(Bat) | repay(debtor: Bat, bat: Bat)

// Whether this dawn would be an answer, given the one that's coming `now`.
pub fn will_do(dawn: Dawn, now: Dawn, aim: Aim) -> Bool {
  // It sends no bat into care who wasn't going, and takes nothing from one who was.
  claim result
    == (match aim {
      :reach_tomorrow(bat) => dawn.roost.bellies[bat.index()] >= daily_need
      :repay(debtor, bat) => any gift in dawn.gifts { gift.giver == debtor and gift.taker == bat }
    }
      and every bat: Bat {
        not dawn.roost.in_care.has(bat)
          or dawn.roost.bellies[bat.index()] >= now.roost.bellies[bat.index()]
      })

  is_met = match aim {
    :reach_tomorrow(bat) => not dawn.roost.in_care.has(bat)
    :repay(debtor, bat) => feeds(dawn, debtor, bat)
  }

  is_met and Bat.all.all(bat => short_at(dawn, bat) <= short_at(now, bat))
}

fn short_at(dawn: Dawn, bat: Bat) -> Int { shortfall(dawn.roost.bellies[bat.index()]) }

pub fn dawn_after(now: Dawn, moves: [Move]) -> Dawn {
  claim comes_of(result, now, moves)

  now.night.until_dawn(after_moves(now.seating, moves))
}

// Of equally short answers, this is the first of those that make the most friendships.
pub fn fewest_moves(now: Dawn, aim: Aim) -> List<Move>? {
  // The moves meet the aim, and leave no bat shorter.
  claim if result is some(moves) {
    every advised: Dawn {
      if comes_of(advised, now, moves) { will_do(advised, now, aim) }
    }
  }

  // If any seating would do, there's advice.
  claim every dawn: Dawn {
    if identical(dawn.night, now.night) and will_do(dawn, now, aim) { result is not none }
  }

  // No fewer moves would do, and no others that are as few would make more friendships.
  claim if result is some(moves) {
    every others: List<Move> {
      every dawn: Dawn {
        if comes_of(dawn, now, others) and will_do(dawn, now, aim) {
          moves.size <= others.size and every advised: Dawn {
            if comes_of(advised, now, moves) and moves.size == others.size {
              friendships(dawn) <= friendships(advised)
            }
          }
        }
      }
    }
  }

  routes = shortest_routes(now.seating)
  var best: List<Move>? = none, most = 0
  for at, route in routes {
    invariant if best is some(found) {
      every dawn: Dawn {
        if comes_of(dawn, now, found) { will_do(dawn, now, aim) and friendships(dawn) == most }
      }
    }

    invariant every tried in routes[..at] {
      every dawn: Dawn {
        if is_dawn_of(dawn, now, tried.end) and will_do(dawn, now, aim) {
          best is some(found)
            and (found.size < tried.moves.size
              or (found.size == tried.moves.size and friendships(dawn) <= most))
        }
      }
    }

    if best is some(found) and route.moves.size > found.size { continue }
    dawn = dawn_after(now, route.moves)
    prove every other: Dawn {
      if is_dawn_of(other, now, route.end) {
        will_do(other, now, aim) == will_do(dawn, now, aim)
          and friendships(other) == friendships(dawn)
      }
    } by {
      only_the_arrangement_matters(dawn, other)
    }

    if not will_do(dawn, now, aim) { continue }
    if best is some(found) and route.moves.size == found.size and friendships(dawn) <= most {
      continue
    }

    best = route.moves
    most = friendships(dawn)
  }

  best
}

fn friendships(dawn: Dawn) -> Int { dawn.roost.bonds.friendship_count() }

// The pairs who'd be friends after one dawn, but not after the other, by the alphabet.
pub fn friends_only_at(dawn: Dawn, other: Dawn) -> List<(Bat, Bat)> {
  claim every bat: Bat {
    every mate: Bat {
      (result.has((bat, mate)) or result.has((mate, bat)))
        == (bat != mate
          and dawn.roost.bonds.between(bat, mate).is_friendship()
          and not other.roost.bonds.between(bat, mate).is_friendship())
    }
  }

  prove every bat: Bat {
    every mate: Bat {
      dawn.roost.bonds.between(bat, mate).is_friendship()
          == dawn.roost.bonds.between(mate, bat).is_friendship()
        and other.roost.bonds.between(bat, mate).is_friendship()
          == other.roost.bonds.between(mate, bat).is_friendship()
    }
  }

  pairs = bats.pairs(Bat.all)
  prove every bat: Bat {
    every mate: Bat {
      (pairs.has((bat, mate)) or pairs.has((mate, bat))) == (bat != mate)
    }
  } by {
    prove bats.times_paired(pairs, bat, mate) == Int(bat != mate)
  }

  pairs.filter(((bat, mate)) => {
    dawn.roost.bonds.between(bat, mate).is_friendship()
      and not other.roost.bonds.between(bat, mate).is_friendship()
  })
}

// The rest of this file is for the proof, and never runs.

// Whether it's a dawn of the same night, with the same hand feeding, after these moves.
pub spec fn comes_of(dawn: Dawn, now: Dawn, moves: [Move]) -> Bool {
  is_dawn_of(dawn, now, end_of(arrangement_of(now.seating), moves))
}

spec fn is_dawn_of(dawn: Dawn, now: Dawn, arrangement: Arrangement) -> Bool {
  identical(dawn.night, now.night) and arrangement_of(dawn.seating) == arrangement
}

spec fn supper_of(dawn: Dawn) -> Supper {
  Supper {
    before: dawn.night.bellies,
    after: dawn.roost.bellies,
    gifts: dawn.gifts,
    bonds: dawn.night.bonds,
    huddles: dawn.seating.huddles(dawn.night.away),
  }
}

// So the search need only try one seating for each arrangement.
proof fn only_the_arrangement_matters(dawn: Dawn, other: Dawn) {
  require is_dawn_of(other, dawn, arrangement_of(dawn.seating))

  claim dawn.gifts == other.gifts and dawn.roost.bellies == other.roost.bellies
  claim friendships(dawn) == friendships(other)

  prove every bat: Bat { dawn.seating.perch_of(bat) == other.seating.perch_of(bat) }

  one_way.suppers_end_alike(supper_of(dawn), supper_of(other))
  prove every bat: Bat {
    every mate: Bat {
      dawn.roost.bonds.between(bat, mate).is_friendship()
        == other.roost.bonds.between(bat, mate).is_friendship()
    }
  }
}
