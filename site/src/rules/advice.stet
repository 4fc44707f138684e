// Advice at night: the fewest moves that meet the keeper's aim, and leave no bat shorter.
import ./bats { Bat }
import ./moves { Move, after_moves, shortest_routes }
import ./reading { feeds }
import ./roost { Dawn }
import ./sharing { shortfall }

pub type Aim = reach_tomorrow(Bat) | repay(debtor: Bat, bat: Bat)

// Whether this dawn would be an answer, given the one that's coming `now`.
fn will_do(dawn: Dawn, now: Dawn, aim: Aim) -> Bool {
  is_met = match aim {
    :reach_tomorrow(bat) => not dawn.roost.in_care.has(bat)
    :repay(debtor, bat) => feeds(dawn, debtor, bat)
  }

  is_met and Bat.all.all(bat => short_at(dawn, bat) <= short_at(now, bat))
}

fn short_at(dawn: Dawn, bat: Bat) -> Int { shortfall(dawn.roost.bellies[bat.index()]) }

pub fn dawn_after(now: Dawn, moves: [Move]) -> Dawn {
  now.night.until_dawn(after_moves(now.seating, moves))
}

// Of equally short answers, this is the first of those that make the most friendships.
pub fn fewest_moves(now: Dawn, aim: Aim) -> List<Move>? {
  var best: List<Move>? = none, most = 0
  for route in shortest_routes(now.seating) {
    if best is some(found) and route.moves.size > found.size { continue }
    dawn = dawn_after(now, route.moves)
    if not will_do(dawn, now, aim) { continue }
    friendships = dawn.roost.bonds.friendship_count()
    if best is some(found) and route.moves.size == found.size and friendships <= most { continue }
    best = route.moves
    most = friendships
  }

  best
}

// The pairs who'd be friends after one dawn, but not after the other, by the alphabet.
pub fn friends_only_at(dawn: Dawn, other: Dawn) -> List<(Bat, Bat)> {
  bats.pairs(Bat.all).filter(((bat, mate)) => {
    dawn.roost.bonds.between(bat, mate).is_friendship()
      and not other.roost.bonds.between(bat, mate).is_friendship()
  })
}
