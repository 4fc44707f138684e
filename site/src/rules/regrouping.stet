// Advice at the release: the fewest bats to move, for a split that keeps as many safe as any can.
import ./bats { Bat, bat_count }
import ./bonds { Bonds }
import ./release { Groups, Site }

// The site that she isn't at.
pub fn destination(groups: Groups, bat: Bat) -> Site {
  if groups.at(:fig).has(bat) { :well } else { :fig }
}

// Each of the movers joins the end of the other group.
pub fn after_moving(groups: Groups, movers: [Bat]) -> Groups {
  var moved = groups
  for bat in movers { moved.move(bat, destination(groups, bat), bat_count) }
  moved
}

// Those of one size go by the order of the bats.
fn subsets(bats: [Bat]) -> List<List<Bat>> {
  first = bats.first() else return [[]]
  others = subsets(bats[1..])
  others.map(subset => [first] + subset) + others
}

pub fn fewest_movers(groups: Groups, bonds: Bonds) -> List<Bat> {
  subsets(Bat.all)
      .filter(movers => after_moving(groups, movers).fit())
      .min_by(movers => (-after_moving(groups, movers).safe_bats(bonds).size, movers.size))
    else panic("some split always fits")
}
