import ./drawn { Pasts, bonds_from }
import ./samples { shuffled, two_rings, with_friends }

expect all_splits().size == 126 and all_splits().all(groups => groups.fit())

test "family alone keeps nobody safe, since both may have the same bad night" {
  expect weak_spot(Bonds(), [:alba, :bruma, :eco, :isla], :bruma) == :alba
  expect weak_spot(Bonds(), [:alba, :bruma, :eco, :isla], :isla) == :isla
  expect best_groups(Bonds()).safe_bats(Bonds()).is_empty()
}

test "a bat on her own isn't safe" { expect weak_spot(two_rings(), [:alba], :alba) == :alba }

test "rings of trust keep everyone safe, if they're kept whole" {
  bonds = two_rings()
  expect best_groups(bonds).at(:well) == [:alba, :bruma, :eco, :fresa]
  expect best_groups(bonds).safe_bats(bonds).size == 9
  expect Groups([:alba, :bruma, :eco, :fresa, :haba]).safe_bats(bonds)
    == [:alba, :bruma, :eco, :fresa, :canela, :dulce]
}

test "two allies aren't enough if two hungry bats lean on the same one" {
  bonds = with_friends([(:greta, :haba), (:haba, :isla), (:isla, :greta)])
  night = hardest_night(bonds, [:greta, :haba, :isla]) else panic("three bats make a pair")
  expect night.unlucky == [:greta, :haba] and night.left_out == [:haba]
  expect night.gifts == [Gift { giver: :isla, taker: :greta, portions: 2 }]
}

test "a bat who's called safe has two allies in her group" (
  friends: List<(Bat, Bat)>,
  at_fig: List<Bat>,
) {
  bonds = with_friends(friends)
  groups = Groups(at_fig)
  for bat in groups.safe_bats(bonds) {
    group = groups.at(if at_fig.has(bat) { :fig } else { :well })
    expect bonds.allies(bat).count(ally => ally != bat and group.has(ally)) >= 2
  }
}

test "a move can overfill a site" {
  var groups = Groups([:alba, :bruma, :canela, :dulce, :eco])
  groups.move(:isla, :fig, 1)
  expect groups.at(:fig) == [:alba, :isla, :bruma, :canela, :dulce, :eco] and not groups.fit()
  groups.move(:alba, :well, 99)
  expect groups.at(:well) == [:fresa, :greta, :haba, :alba] and groups.fit()
}

// The slow way: play every night on which one or two of the group miss.
fn every_bad_night(bonds: Bonds, group: [Bat]) -> List<BadNight> {
  var nights = List<BadNight>()
  for at, bat in group {
    for other in group[..at + 1] { nights.push(bad_night(bonds, group, [bat, other])) }
  }

  nights
}

pub fn never_left_out(bonds: Bonds, group: [Bat]) -> List<Bat> {
  nights = every_bad_night(bonds, group)
  group.filter(bat => not nights.any(night => night.left_out.has(bat)))
}

pub fn every_subset(order: [Bat]) -> List<List<Bat>> {
  var subsets: List<List<Bat>> = [[]]
  for bat in order { subsets.append(subsets.map(subset => subset + [bat])) }
  subsets
}

test "no split that fits does better than the best, at either site and in any order" (
  pasts: Pasts,
  seed: Int,
) {
  set_time_limit(120s)
  (bonds, order) = (bonds_from(pasts), shuffled(seed))
  var counts = List<Int>()
  for fig in every_subset(order).filter(subset => subset.size is 4 | 5) {
    well = order.filter(bat => not fig.has(bat))
    counts.push(never_left_out(bonds, fig).size + never_left_out(bonds, well).size)
  }

  best = best_groups(bonds)
  expect counts.size == 252 and best.fit()
  expect counts.max() == best.safe_bats(bonds).size
}

pub type Headcount = Int where 0 <= it <= bat_count

// The first few go to the fig, and both groups keep this order.
pub fn split_after(order: [Bat], at_fig: Headcount) -> Groups {
  Groups { fig: order[..at_fig], well: order[at_fig..] }
}

test "the safe bats are those whom no bad night leaves out, even at an overfull site" (
  pasts: Pasts,
  seed: Int,
  at_fig: Headcount,
) {
  (bonds, order) = (bonds_from(pasts), shuffled(seed))
  groups = split_after(order, at_fig)
  expect groups.safe_bats(bonds)
    == never_left_out(bonds, groups.fig) + never_left_out(bonds, groups.well)
  expect groups.fit() == (at_fig is 4 | 5)
}

test "no night leaves more out than the hardest, or as many with more gifts" (
  pasts: Pasts,
  seed: Int,
  size: Headcount,
) {
  (bonds, order) = (bonds_from(pasts), shuffled(seed))
  nights =
    every_bad_night(bonds, order[..size]).filter(night => night.unlucky[0] != night.unlucky[1])
  expect hardest_night(bonds, order[..size]).map(night => (night.left_out.size, night.gifts.size))
    == nights.map(night => (night.left_out.size, night.gifts.size)).max()
}

test "the report's hardest night leaves nobody out just when the whole group is safe" (
  pasts: Pasts,
  seed: Int,
  is_five: Bool,
) {
  (bonds, order) = (bonds_from(pasts), shuffled(seed))
  group = order[..4 + Int(is_five)]
  hardest = hardest_night(bonds, group) else panic("four bats make a pair")
  expect hardest.left_out.is_empty() == (safe_among(bonds, group) == group)
}
