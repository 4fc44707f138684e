// The season's weather, and whose hunt fails on each night.
import random
import ./bats { Bat, bat_count }

pub const season_length = 12

// Nights are counted from 0.
pub type NightIndex = Int where 0 <= it < season_length

// Vampire bats hunt best in the dark, so more of them fail as the moon fills.
pub table Weather | label: Str     | misses: Size {
  dark            | "A dark night" | 2
  moonlit         | "Moonlight"    | 3
  full_moon       | "Full moon"    | 4
  storm           | "A storm"      | 4
}

pub const forecast: [Weather; season_length] = [
  :dark, :dark, :dark, :moonlit, :moonlit, :full_moon, :moonlit, :moonlit, :dark, :moonlit, :storm,
  :moonlit,
]

// Every season opens alike. First two bats need their family, and then one has only her perch
// mates.
const opening: List<List<Bat>> = [[:bruma, :dulce], [:eco, :haba]]

// Who comes home empty on each night. It depends only on the seed, so a season can be tried again.
pub fn unlucky_bats(seed: Int) -> List<List<Bat>> {
  claim every night in result { night.size <= 4 }

  var rng = random.new(seed)
  var nights = opening
  for weather in forecast[opening.size..] {
    // Bad luck tends to go round, or some bats would never have a favor to repay.
    luck = Bat.all.map(bat => 3 * nights.count(night => night.has(bat)) + skill(bat) + rng.below(7))
    nights.push(Bat.all.sorted_by(bat => luck[bat.index()])[..weather.misses].sorted_by(Bat.index))
  }

  nights
}

fn skill(bat: Bat) -> Int {
  if bat.is_young { 0 } else { 2 }
}

test "each night has as many misses as its weather says, and every bat has a turn" (seed: Int) {
  nights = unlucky_bats(seed)
  expect nights.map(night => Set.of(night).size) == forecast.map(weather => weather.misses)
  for bat in Bat.all { expect nights.count(night => night.has(bat)) >= 2 }
}

test "the first two nights are the same in every season" (seed: Int) {
  expect unlucky_bats(seed)[..2] == [[:bruma, :dulce], [:eco, :haba]]
}
