// Advice at the release: the fewest bats to move, for a split that keeps as many safe as any can.
import ./bats { Bat, bat_count }
import ./bonds { Bonds }
import ./release { Groups, Site }

// The site that she isn't at.
pub fn destination(groups: Groups, bat: Bat) -> Site {
  if groups.at(:fig).has(bat) { :well } else { :fig }
}

// Each of the movers joins the end of the other group.
pub fn after_moving(groups: Groups, movers: [Bat]) -> Groups {
  claim comes_of(result, groups, movers)

  var moved = groups
  for at, bat in movers {
    invariant comes_of(moved, groups, movers[..at])

    moved.move(bat, destination(groups, bat), bat_count)
  }

  moved
}

// Those of one size go by the order of the bats.
fn subsets(among: [Bat]) -> List<List<Bat>> {
  claim every from: Groups {
    every to: Groups {
      result.has(among.filter(bat => changes_sites(bat, from, to)))
    }
  }

  first = among.first() else return [[]]
  others = subsets(among[1..])
  others.map(subset => [first] + subset) + others
}

data Candidate { movers: List<Bat>, safe: Int }

// Of equally short answers, this is the first by the alphabet.
pub fn fewest_movers(groups: Groups, bonds: Bonds) -> List<Bat> {
  claim every advised: Groups {
    if comes_of(advised, groups, result) { advised.fit() }
  }

  // No split that fits keeps more safe, and none that keeps as many is reached by moving fewer.
  claim every advised: Groups {
    every other: Groups {
      if comes_of(advised, groups, result)
          and other.fit()
          and advised.safe_bats(bonds) returns safe
          and other.safe_bats(bonds) returns others {
        others.size < safe.size
          or (others.size == safe.size
            and result.size <= Bat.all.count(bat => changes_sites(bat, groups, other)))
      }
    }
  }

  choices = subsets(Bat.all)
  var fitting = List<Candidate>()
  for at, movers in choices {
    invariant every it in fitting { stands_for_all(it, groups, bonds) }
    invariant every tried in choices[..at] {
      every other: Groups {
        if other.fit() and comes_of(other, groups, tried) { fitting.any(it => it.movers == tried) }
      }
    }

    split = after_moving(groups, movers)
    safe = if split.fit() { split.safe_bats(bonds).size } else { 0 }
    prove every other: Groups {
      if comes_of(other, groups, movers) {
        other.fit() == split.fit()
          and if split.fit() and other.safe_bats(bonds) returns others { others.size == safe }
      }
    } by {
      release.only_members_matter(bonds, split, other)
    }

    if split.fit() { fitting.push(Candidate { movers, safe }) }
  }

  best = fitting.min_by(it => (-it.safe, it.movers.size)) else panic("some split always fits")
  prove every other: Groups {
    movers = Bat.all.filter(bat => changes_sites(bat, groups, other))
    choices.has(movers)
      and comes_of(other, groups, movers)
      and movers.size == Bat.all.count(bat => changes_sites(bat, groups, other))
  }

  prove every other: Groups {
    if other.fit() and other.safe_bats(bonds) returns others {
      any it in fitting {
        it.safe == others.size
          and it.movers.size == Bat.all.count(bat => changes_sites(bat, groups, other))
      }
    }
  }

  best.movers
}

// The rest of this file is for the proof, and never runs.

spec fn changes_sites(bat: Bat, from: Groups, to: Groups) -> Bool {
  from.at(:fig).has(bat) != to.at(:fig).has(bat)
}

// Whether just these bats have changed sites, in whatever order the groups are.
pub spec fn comes_of(split: Groups, groups: Groups, movers: [Bat]) -> Bool {
  every bat: Bat { changes_sites(bat, groups, split) == movers.has(bat) }
}

spec fn stands_for_all(candidate: Candidate, groups: Groups, bonds: Bonds) -> Bool {
  every split: Groups {
    if comes_of(split, groups, candidate.movers) {
      split.fit() and if split.safe_bats(bonds) returns safe { safe.size == candidate.safe }
    }
  }
}
