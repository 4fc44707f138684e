// The two release groups, and the bad night that each has to be ready for.
import json { Json }
import ./bats { Bat, bat_count }
import ./bonds { Bonds }
import ./fairness { Supper }
import ./one_way
import ./sharing { Bellies, Gift, daily_need, full_belly }

// The most bats that either site has room for.
pub const site_room = 5

// On a bad night, two of a group come home with just this much.
pub const bad_night_belly = 1

pub table Site | label: Str {
  fig          | "The hollow fig"
  well         | "The old well"
}

pub type Groups { fig: List<Bat>, well: List<Bat> }
  // Every bat is going to exactly one site.
  claim every bat in Bat.all {
    @fig.count(it => it == bat) + @well.count(it => it == bat) == 1
  }

pub Groups is Json

pub fn Groups.new(at_fig: [Bat]) -> Groups {
  claim every bat: Bat { result.fig.has(bat) == at_fig.has(bat) }

  Groups {
    fig: Bat.all.filter(bat => at_fig.has(bat)),
    well: Bat.all.filter(bat => not at_fig.has(bat)),
  }
}

pub fn Groups.at(self, site: Site) -> read List<Bat> {
  if site == :fig { @fig } else { @well }
}

pub fn Groups.fit(self) -> Bool {
  claim result == every site: Site { @at(site).size <= site_room }

  @fig.size <= site_room and @well.size <= site_room
}

// A position past the end of the group puts her last.
pub fn Groups.move(edit self, bat: Bat, site: Site, position: Size) {
  claim @at(site).has(bat)
  claim every other: Bat { other == bat or @fig.has(other) == (old @fig).has(other) }

  @fig.retain(other => other != bat)
  @well.retain(other => other != bat)
  match site {
    :fig => @fig.insert(min(position, @fig.size), bat)
    :well => @well.insert(min(position, @well.size), bat)
  }
}

pub data BadNight { unlucky: List<Bat>, gifts: List<Gift>, bellies: Bellies, left_out: List<Bat> }

fn bellies_after_hunt(unlucky: [Bat]) -> Bellies {
  claim every bat: Bat {
    result[bat.index()] == if unlucky.has(bat) { daily_need - 2 } else { full_belly }
  }

  var bellies: Bellies = [full_belly; bat_count]
  for bat in unlucky { bellies[bat.index()] = bad_night_belly }
  bellies
}

// Plays a night in the wild on which the unlucky find nothing, and the rest of the group eat well.
pub fn bad_night(bonds: Bonds, group: [Bat], unlucky: [Bat]) -> BadNight {
  claim every bat: Bat {
    result.left_out.has(bat) == (result.bellies[bat.index()] < daily_need)
  }

  claim result.unlucky == unlucky
  claim Supper {
    before: bellies_after_hunt(unlucky),
    after: result.bellies,
    gifts: result.gifts,
    bonds: bonds.after_journey(),
    huddles: [group],
  }.is_fair()

  // Only family and friends at the same site share, and it never leaves one who ate well out.
  claim every gift in result.gifts {
    group.has(gift.giver)
      and group.has(gift.taker)
      and bonds.between(gift.giver, gift.taker).is_lasting()
  }

  claim every bat in result.left_out { unlucky.has(bat) }

  var bellies = bellies_after_hunt(unlucky)
  gifts = sharing.share(edit bellies, bonds.after_journey(), [group])
  left_out = Bat.all.filter(bat => bellies[bat.index()] < daily_need)
  BadNight { unlucky, gifts, bellies, left_out }
}

// A group mate whose bad luck, on the same night as hers, would leave her unfed. It's the bat
// herself if she'd go unfed even when everyone else has eaten, and none if she's safe.
pub fn weak_spot(bonds: Bonds, group: [Bat], bat: Bat) -> Bat? {
  claim (result is none)
    == every other in group + [bat] { not bad_night(bonds, group, [bat, other]).left_out.has(bat) }

  claim if result is some(other) {
    (other == bat or group.has(other)) and bad_night(bonds, group, [bat, other]).left_out.has(bat)
  }

  claim (result == bat) == bad_night(bonds, group, [bat, bat]).left_out.has(bat)

  if bad_night(bonds, group, [bat, bat]).left_out.has(bat) { return bat }
  group.first_where(other => bad_night(bonds, group, [bat, other]).left_out.has(bat))
}

fn safe_among(bonds: Bonds, group: [Bat]) -> List<Bat> {
  claim every bat: Bat {
    result.count(it => it == bat)
      == if group.has(bat) and weak_spot(bonds, group, bat) is none {
        group.count(it => it == bat)
      } else {
        0
      }
  }

  group.filter(bat => weak_spot(bonds, group, bat) is none)
}

pub fn Groups.safe_bats(self, bonds: Bonds) -> List<Bat> {
  // Each safe bat is listed once, and no other is listed.
  claim every bat in @fig {
    result.count(it => it == bat) == Int(weak_spot(bonds, @fig, bat) is none)
  }

  claim every bat in @well {
    result.count(it => it == bat) == Int(weak_spot(bonds, @well, bat) is none)
  }

  safe_among(bonds, @fig) + safe_among(bonds, @well)
}

// The first of the nights that leave the most bats out, or else of those that take the most gifts.
pub fn hardest_night(bonds: Bonds, group: [Bat]) -> BadNight? {
  claim if group.size >= 2 { result is not none }
  claim if result is some(hardest) {
    any pair in bats.pairs(group) { hardest == bad_night(bonds, group, [pair.0, pair.1]) }
  }

  claim if result is some(hardest) {
    every later in 0..group.size {
      every earlier in 0..later {
        bad_night(bonds, group, [group[earlier], group[later]]).left_out.size
          <= hardest.left_out.size
      }
    }
  }

  bats.pairs(group)
    .map(((bat, other)) => bad_night(bonds, group, [bat, other]))
    .min_by(night => (-night.left_out.size, -night.gifts.size))
}

// The two sites are alike, so this only has the splits in which the fig takes five.
fn all_splits() -> List<Groups> { bats.selections(site_room).map(at_fig => Groups(at_fig)) }

// A split that keeps as many bats safe as any can.
pub fn best_groups(bonds: Bonds) -> Groups {
  claim all_splits().has(result)
  claim every groups in all_splits() {
    groups.safe_bats(bonds).size <= result.safe_bats(bonds).size
  }

  all_splits().max_by(groups => groups.safe_bats(bonds).size) else panic("there are 126 splits")
}

// The rest of this file proves that the order within a group makes no difference, and never runs.

spec fn have_same_members(group: [Bat], other: [Bat]) -> Bool {
  every bat: Bat { group.has(bat) == other.has(bat) }
}

spec fn bad_supper(night: BadNight, bonds: Bonds, group: [Bat]) -> Supper {
  Supper {
    before: bellies_after_hunt(night.unlucky),
    after: night.bellies,
    gifts: night.gifts,
    bonds: bonds.after_journey(),
    huddles: [group],
  }
}

proof fn order_changes_no_night(bonds: Bonds, group: [Bat], same: [Bat], bat: Bat, other: Bat) {
  require have_same_members(group, same)

  claim if bad_night(bonds, group, [bat, other]) returns one
      and bad_night(bonds, same, [bat, other]) returns two {
    one.left_out.has(bat) == two.left_out.has(bat)
  }

  if bad_night(bonds, group, [bat, other]) returns one
      and bad_night(bonds, same, [bat, other]) returns two {
    one_way.suppers_end_alike(bad_supper(one, bonds, group), bad_supper(two, bonds, same))
  }
}

proof fn order_makes_nobody_safer(bonds: Bonds, group: [Bat], same: [Bat], bat: Bat) {
  require have_same_members(group, same)

  claim if weak_spot(bonds, group, bat) returns one and weak_spot(bonds, same, bat) returns two {
    (one is none) == (two is none)
  }

  if weak_spot(bonds, group, bat) returns some(other) {
    order_changes_no_night(bonds, group, same, bat, other)
  }

  if weak_spot(bonds, same, bat) returns some(other) {
    order_changes_no_night(bonds, group, same, bat, other)
  }
}

proof fn at_one_site(groups: Groups, bat: Bat) {
  claim groups.fig.count_of(bat) == Int(groups.fig.has(bat))
  claim groups.well.count_of(bat) == Int(not groups.fig.has(bat))
  claim groups.well.has(bat) == not groups.fig.has(bat)

  prove Bat.all[bat.index()] == bat
}

pub proof fn only_members_matter(bonds: Bonds, one: Groups, two: Groups) {
  require have_same_members(one.fig, two.fig)

  claim one.fit() == two.fit()
  claim if one.safe_bats(bonds) returns first and two.safe_bats(bonds) returns second {
    first.size == second.size
  }

  prove every bat: Bat {
    one.fig.count_of(bat) == two.fig.count_of(bat)
      and one.well.count_of(bat) == two.well.count_of(bat)
      and one.well.has(bat) == two.well.has(bat)
  } by {
    at_one_site(one, bat)
    at_one_site(two, bat)
  }

  prove is_permutation(one.fig, two.fig) and is_permutation(one.well, two.well)

  if one.safe_bats(bonds) returns first and two.safe_bats(bonds) returns second {
    prove every bat: Bat {
      first.count(it => it == bat) == second.count(it => it == bat)
    } by {
      order_makes_nobody_safer(bonds, one.fig, two.fig, bat)
      order_makes_nobody_safer(bonds, one.well, two.well, bat)
    }

    prove is_permutation(first, second)
  }
}
