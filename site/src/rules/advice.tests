import random
import ./hints
import ./hunts
import ./moves { distance, rank }
import ./perches { Seating }
import ./roost { Roost }
import ./season
import ./prospects
import ./samples { every_seating, shuffled_seating }

// README.md's rule for advice at night, without the code's helpers.
pub fn is_answer(dawn: Dawn, now: Dawn, aim: Aim) -> Bool {
  (bellies, before) = (dawn.roost.bellies, now.roost.bellies)
  Bat.all.all(bat => bellies[Int(bat)] >= min(before[Int(bat)], 3)) and match aim {
    :reach_tomorrow(bat) => bellies[Int(bat)] >= 3
    :repay(debtor, bat) => dawn.roost.bonds.between(debtor, bat).is_friendship()
  }
}

fn new_friendships(dawn: Dawn) -> Int {
  dawn.gifts.count(gift => reading.meaning_of(dawn, gift) == :new_friendship)
}

// All that the keeper could ask about, and also the bats whom no seating would save.
pub fn aims_at(now: Dawn) -> List<Aim> {
  now.roost.in_care.map(bat => Aim.reach_tomorrow(bat)) + now.night.missed.flat_map(
    bat => hints.missed_chances(now, bat).map(debtor => Aim.repay(debtor, bat))
  )
}

// Each night of a season in which the keeper moves and feeds at random.
fn careless_season(seed: Int) -> List<Dawn> {
  var rng = random.new(seed), roost = Roost(), dawns = List<Dawn>()
  for unlucky in hunts.unlucky_bats(seed) {
    var night = roost.hunt(unlucky)
    night.hand_feed(Bat.all[rng.below(9)])
    dawns.push(night.until_dawn(shuffled_seating(edit rng)))
    roost = dawns[dawns.size - 1].roost
  }

  dawns
}

test "advice is as short, and makes as many friends, as the best of all 6,720 seatings" {
  set_time_limit(120s)
  seatings = every_seating()
  for now in careless_season(each(1..=12)) {
    dawns = seatings.map(seating => now.night.until_dawn(seating))
    for aim in aims_at(now) {
      best = dawns
        .filter(dawn => is_answer(dawn, now, aim))
        .map(dawn => (distance(now.seating, dawn.seating), -new_friendships(dawn)))
        .min()
      advised = fewest_moves(now, aim)
      expect advised.map(moves => (moves.size, -new_friendships(dawn_after(now, moves)))) == best
      if advised is some(moves) { expect is_answer(dawn_after(now, moves), now, aim) }
    }
  }
}

fn every_list(seating: Seating, length: Int) -> List<List<Move>> {
  if length == 0 { return [[]] }
  swaps = bats.pairs(Bat.all).map(((bat, other)) => Move.swap(bat, other))
  gaps = [0, 1].map(gap => Move.set_gap(gap, not seating.is_closed[gap]))
  every_list(seating, length - 1).flat_map(list => (swaps + gaps).map(move => list + [move]))
}

test "a tie that's left goes to the list of moves that comes first" {
  set_time_limit(120s)
  for now in careless_season(each(1..=6)) {
    for aim in aims_at(now) {
      advised = fewest_moves(now, aim) else continue
      if advised.size > 2 { continue }
      first = every_list(now.seating, advised.size)
        .filter(moves => is_answer(dawn_after(now, moves), now, aim))
        .min_by(moves => (-new_friendships(dawn_after(now, moves)), moves.map(rank)))
      expect first == advised
    }
  }
}

// The night of a season in which the keeper has done nothing, but for these moves tonight.
fn idle_until(seed: season.Seed, night: Int, tonight: [Move]) -> Dawn {
  idle = season.Choices { seating: Seating() }
  dawn_after(season.replay(seed, List.filled(night, idle))[night - 1], tonight)
}

const all_together: List<Move> = [:set_gap(0, true), :set_gap(1, true)]

test "a shorter way is passed over if it would leave another bat short" {
  now = idle_until(10, 5, all_together)
  apart = dawn_after(now, [:set_gap(0, false)])
  expect feeds(apart, :greta, :eco) and apart.roost.in_care.has(:bruma)
  expect fewest_moves(now, :repay(:greta, :eco)) == [:swap(:alba, :fresa), :set_gap(0, false)]
}

test "the friendships that a move would gain or lose are listed by the alphabet" {
  now = idle_until(1, 4, all_together)
  apart = dawn_after(now, [:set_gap(0, false)])
  expect friends_only_at(apart, now) == [(:alba, :eco), (:alba, :greta)]
  expect friends_only_at(now, apart).is_empty()
}

test "there's no advice if every way to save a bat would leave another shorter" {
  now = idle_until(1, 6, [])
  expect prospects.least_shortfall(now.night, :isla) == 0
  expect fewest_moves(now, :reach_tomorrow(:isla)) is none
}
