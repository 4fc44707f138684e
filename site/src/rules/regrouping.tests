import ./drawn { Pasts, bonds_from }
import ./release { Headcount, every_subset, never_left_out, split_after }
import ./samples { shuffled, two_rings }

test "the movers are the fewest that reach a best split, and then the first by the alphabet" (
  pasts: Pasts,
  seed: Int,
  at_fig: Headcount,
) {
  set_time_limit(120s)
  (bonds, order) = (bonds_from(pasts), shuffled(seed))
  groups = split_after(order, at_fig)
  var ranked = List<(Int, Int, List<Text>)>()
  for fig in every_subset(Bat.all).filter(subset => subset.size is 4 | 5) {
    well = Bat.all.filter(bat => not fig.has(bat))
    safe = never_left_out(bonds, fig).size + never_left_out(bonds, well).size
    moving = Bat.all.filter(bat => fig.has(bat) != order[..at_fig].has(bat))
    ranked.push((-safe, moving.size, moving.map(bat => Text(bat.label))))
  }

  movers = fewest_movers(groups, bonds)
  moved = after_moving(groups, movers)
  expect ranked.min()
    == (-moved.safe_bats(bonds).size, movers.size, movers.map(bat => Text(bat.label)))
  expect moved.fit()
  for site in Site.all {
    staying = groups.at(site).filter(bat => not movers.has(bat))
    expect moved.at(site) == staying + movers.filter(bat => not groups.at(site).has(bat))
  }
}

test "the five may go to either site, whichever takes fewer moves" {
  expect fewest_movers(Groups([:alba, :bruma, :eco, :fresa, :haba]), two_rings()) == [:haba]
  expect fewest_movers(Groups([:canela, :dulce, :greta, :isla]), two_rings()) == [:haba]
  expect fewest_movers(Groups([:alba, :bruma, :eco, :fresa]), two_rings()).is_empty()
}

test "if nobody can be kept safe, just enough bats leave an overfull site" {
  expect fewest_movers(Groups(Bat.all), Bonds()) == [:alba, :bruma, :canela, :dulce]
}
