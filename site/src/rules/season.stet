// A whole game. Only the keeper's choices are kept, and the roost is worked out by playing them
// again, so not even a save that was edited by hand can put it in a state that breaks the rules.
import json { Json }
import ./bats { Bat }
import ./hunts { season_length }
import ./perches { Gap, Seating }
import ./release { Groups, Site }
import ./roost { Dawn, Night, Roost, feed_supply }
import ./sharing { daily_need, full_belly }

pub const last_seed = 9999

pub type Seed = Int where 1 <= it <= last_seed

// What the keeper did on one night. A bat is in `hand_fed` once for each portion.
pub data Choices { seating: Seating, hand_fed: List<Bat> = [] }

pub type Stage = night | dawn | choosing(Groups) | released(Groups)

pub type Season {
  pub readonly seed: Seed,
  pub readonly past: List<Choices> = [],
  pub readonly tonight: Choices,
  pub readonly stage: Stage = :night,
}
  claim match @stage {
    :night => @past.size < season_length
    :dawn => 1 <= @past.size <= season_length
    :choosing(_) => @past.size == season_length
    :released(groups) => @past.size == season_length and groups.fit()
  }
  // A dawn is final: no move changes the season's luck, or a night that's over.
  claim every method { @seed == old @seed and @past.starts_with(old @past) }

pub Season is Json

pub fn Season.new(seed: Seed) -> Season {
  claim result.seed == seed and result.past.is_empty() and result.tonight.hand_fed.is_empty()

  Season { seed, tonight: Choices { seating: Seating() } }
}

// Where playing on leads. The last season is followed by the first.
pub fn Season.next(self) -> Season {
  claim result == Season(if @seed == last_seed { 1 } else { @seed + 1 })

  Season(@seed % last_seed + 1)
}

// The latest dawn. During a night, that's the dawn to come, if the keeper changes nothing more.
pub fn Season.latest_dawn(self) -> Dawn {
  spec choices = if @stage is :night { @tonight } else { @past[@past.size - 1] }
  claim result.seating == choices.seating and is_fed_as_chosen(result.night, choices.hand_fed)

  // It comes of this season's luck, and of every night so far.
  claim if @stage is :night {
    replay(@seed, @past + [@tonight]).last() == result
  } else {
    replay(@seed, @past).last() == result
  }

  // The hint that no seating is enough relies on this.
  claim result.night.has_few_hungry()

  nights = if @stage is :night { @past + [@tonight] } else { @past }
  replay(@seed, nights).last() else panic("a season always has a night")
}

// Counted from 1. A dawn has the number of the night that it ends.
pub fn Season.night_number(self) -> Int {
  if @stage is :night { @past.size + 1 } else { @past.size }
}

// Each of the keeper's moves does nothing at any stage but its own.

pub fn Season.swap(edit self, bat: Bat, other: Bat) {
  claim only_plans_tonight(old self, self) and @tonight.hand_fed == old @tonight.hand_fed
  claim @tonight.seating.is_closed == old @tonight.seating.is_closed
  claim if @stage is :night {
    every place, was in old @tonight.seating.places {
      @tonight.seating.places[place]
        == if was == bat { other } else if was == other { bat } else { was }
    }
  }

  if @stage is :night { @tonight.seating.swap(bat, other) }
}

pub fn Season.set_gap(edit self, gap: Gap, is_closed: Bool) {
  claim only_plans_tonight(old self, self) and @tonight.hand_fed == old @tonight.hand_fed
  claim @tonight.seating.places == old @tonight.seating.places
  claim @tonight.seating.is_closed[1 - gap] == (old @tonight.seating.is_closed)[1 - gap]
  claim if @stage is :night { @tonight.seating.is_closed[gap] == is_closed }

  if @stage is :night { @tonight.seating.set_gap(gap, is_closed) }
}

pub fn Season.reseat(edit self, seating: Seating) {
  claim only_plans_tonight(old self, self) and @tonight.hand_fed == old @tonight.hand_fed
  claim if @stage is :night { @tonight.seating == seating }

  if @stage is :night { @tonight.seating = seating }
}

pub fn Season.hand_feed(edit self, bat: Bat) {
  claim only_plans_tonight(old self, self) and @tonight.seating == old @tonight.seating
  claim if old @stage is :night and (old self).latest_dawn().night.can_hand_feed(bat) {
    @tonight.hand_fed == old @tonight.hand_fed + [bat]
  } else {
    identical(self, old self)
  }

  if @stage is :night and @latest_dawn().night.can_hand_feed(bat) { @tonight.hand_fed.push(bat) }
}

pub fn Season.take_back_feed(edit self, bat: Bat) {
  claim only_plans_tonight(old self, self) and @tonight.seating == old @tonight.seating
  claim every other: Bat {
    had = (old @tonight.hand_fed).count(fed => fed == other)
    @tonight.hand_fed.count(fed => fed == other)
      == had - Int(@stage is :night and other == bat and had > 0)
  }

  if @stage is not :night { return }
  if @tonight.hand_fed.find(bat) is some(at) { _ = @tonight.hand_fed.remove(at) }
}

pub fn Season.wait_for_dawn(edit self) {
  claim if old @stage is :night {
    @stage is :dawn
      and @past == old @past + [old @tonight]
      and @tonight == Choices { seating: old @tonight.seating }
  } else {
    identical(self, old self)
  }

  // The dawn is just what the night foresaw.
  claim if (old self).latest_dawn() returns foreseen and @latest_dawn() returns dawn {
    dawn == foreseen
  }

  if @stage is not :night { return }
  @past.push(@tonight)
  @tonight.hand_fed.clear()
  @stage = :dawn
}

// Goes on to the next night, or after the last one, to the choice of groups.
pub fn Season.leave_dawn(edit self) {
  claim identical(self, Season { ..old self, stage: @stage })
  claim if old @stage is :dawn { @stage is :night | :choosing(_) } else { @stage == old @stage }

  if @stage is not :dawn { return }
  @stage = if @past.size < season_length {
    :night
  } else {
    :choosing(Groups(@tonight.seating.places[..release.site_room]))
  }
}

pub fn Season.regroup(edit self, bat: Bat, site: Site, position: Size) {
  claim identical(self, Season { ..old self, stage: @stage })
  claim if old @stage is :choosing(_) {
    @stage is :choosing(groups) and groups.at(site).has(bat)
  } else {
    @stage == old @stage
  }

  // Nobody else changes sites.
  claim if old @stage is :choosing(before) and @stage is :choosing(after) {
    every other: Bat {
      other == bat or after.at(:fig).has(other) == before.at(:fig).has(other)
    }
  }

  :choosing(groups) = @stage else return
  var moved = groups
  moved.move(bat, site, position)
  @stage = :choosing(moved)
}

pub fn Season.resplit(edit self, groups: Groups) {
  claim identical(self, Season { ..old self, stage: @stage })
  claim @stage == if old @stage is :choosing(_) { :choosing(groups) } else { old @stage }

  if @stage is :choosing(_) { @stage = :choosing(groups) }
}

pub fn Season.release(edit self) {
  claim identical(self, Season { ..old self, stage: @stage })
  claim if old @stage is :choosing(groups) and groups.fit() {
    @stage == :released(groups)
  } else {
    @stage == old @stage
  }

  if @stage is :choosing(groups) and groups.fit() { @stage = :released(groups) }
}

// How each of these nights ended.
pub fn replay(seed: Seed, nights: [Choices]) -> List<Dawn> {
  claim result.size == nights.size

  // Each night follows from the last dawn, the season's luck and the keeper's choices for it.
  claim every at, dawn in result {
    begins_from(dawn.night, roost_after(result, at), hunts.unlucky_bats(seed)[at])
      and is_fed_as_chosen(dawn.night, nights[at].hand_fed)
      and dawn.seating == nights[at].seating
  }

  // Nothing else has a say in it.
  claim every at, dawn in result {
    is_played(dawn, roost_after(result, at), hunts.unlucky_bats(seed)[at], nights[at])
  }

  claim every at, dawn in result { dawn.night.has_few_hungry() } by {
    only_the_unlucky_are_hungry(dawn.night, roost_after(result, at), hunts.unlucky_bats(seed)[at])
  }

  // No feed is lost or made up, whatever a save says.
  claim roost_after(result, result.size).feed + result.sum(dawn => dawn.night.hand_fed.size)
    == feed_supply

  unlucky = hunts.unlucky_bats(seed)
  var roost = Roost(), dawns = List<Dawn>()
  for at, choices in nights {
    invariant dawns.size == at and identical(roost, roost_after(dawns, at))
    invariant roost.feed + dawns.sum(dawn => dawn.night.hand_fed.size) == feed_supply

    // Each dawn so far followed from the one before it.
    invariant every past, dawn in dawns {
      begins_from(dawn.night, roost_after(dawns, past), unlucky[past])
        and is_fed_as_chosen(dawn.night, nights[past].hand_fed)
        and dawn.seating == nights[past].seating
    }

    dawn = begin_night(roost, unlucky[at], choices.hand_fed).until_dawn(choices.seating)
    roost = dawn.roost
    dawns.push(dawn)
  }

  dawns
}

fn begin_night(roost: Roost, unlucky: [Bat], hand_fed: [Bat]) -> Night {
  claim begins_from(result, roost, unlucky) and is_fed_as_chosen(result, hand_fed)

  var night = roost.hunt(unlucky)
  for bat in hand_fed { night.hand_feed(bat) }
  night
}

// The rest of this file is for the claims and their proofs, and never runs.

spec fn only_plans_tonight(before: Season, after: Season) -> Bool {
  after.past == before.past
    and after.stage == before.stage
    and (before.stage is :night or after.tonight == before.tonight)
}

// The night takes over the roost's bonds, feed and patients. Only the hunt and the keeper's hand
// have changed any belly.
spec fn begins_from(night: Night, roost: Roost, unlucky: [Bat]) -> Bool {
  identical(night.bonds, roost.bonds)
    and night.away == roost.in_care
    and night.feed == roost.feed - night.hand_fed.size
    and every bat: Bat {
      has_missed = unlucky.has(bat) and not roost.in_care.has(bat)
      hunted = if has_missed { roost.bellies[bat.index()] - daily_need } else { full_belly }
      night.missed.has(bat) == has_missed
        and night.bellies[bat.index()] == hunted + night.hand_fed.count(fed => fed == bat)
    }
}

// Each bat had the portions that were meant for her, unless the feed or her hunger ran out first.
spec fn is_fed_as_chosen(night: Night, chosen: [Bat]) -> Bool {
  every bat: Bat {
    had = night.hand_fed.count(fed => fed == bat)
    meant = chosen.count(fed => fed == bat)
    had == meant or (had < meant and (night.feed == 0 or night.bellies[bat.index()] >= daily_need))
  }
}

// The roost as the first few of these dawns left it.
spec fn roost_after(dawns: [Dawn], count: Int) -> Roost {
  if count == 0 { Roost() } else { dawns[count - 1].roost }
}

spec fn is_played(dawn: Dawn, roost: Roost, unlucky: [Bat], choices: Choices) -> Bool {
  identical(dawn.night, begin_night(roost, unlucky, choices.hand_fed))
    and identical(dawn, dawn.night.until_dawn(choices.seating))
}

proof fn only_the_unlucky_are_hungry(night: Night, roost: Roost, unlucky: [Bat]) {
  require begins_from(night, roost, unlucky) and unlucky.size <= 4

  claim night.has_few_hungry()

  pigeonhole(Bat.all.filter(bat => night.shortfall(bat) > 0), bat => bat, unlucky)
}

// What a keeper would least forgive: a friendship that's forgotten, or care that doesn't work.
pub proof fn the_next_dawn_undoes_nothing(dawn: Dawn, next: Dawn, unlucky: [Bat]) {
  require begins_from(next.night, dawn.roost, unlucky)

  claim every bat: Bat {
    every other: Bat {
      next.roost.bonds.between(bat, other).generosity()
        >= dawn.roost.bonds.between(bat, other).generosity()
    }
  }

  claim every bat in dawn.roost.in_care { not next.roost.in_care.has(bat) }
  claim every bat in next.roost.in_care { next.night.missed.has(bat) }
}

spec fn is_replay(dawns: [Dawn], luck: [List<Bat>], nights: [Choices]) -> Bool {
  dawns.size == nights.size and nights.size <= luck.size and every at, dawn in dawns {
    is_played(dawn, roost_after(dawns, at), luck[at], nights[at])
  }
}

proof fn same_choices_same_roost(
  one: [Dawn],
  two: [Dawn],
  luck: [List<Bat>],
  past: [Choices],
  first: Choices,
  second: Choices,
  count: Int,
) {
  require is_replay(one, luck, past + [first]) and is_replay(two, luck, past + [second])
  require 0 <= count <= past.size

  claim identical(roost_after(one, count), roost_after(two, count))

  if count > 0 {
    same_choices_same_roost(one, two, luck, past, first, second, count - 1)
  }
}

// Whether two seasons are at the same night, and differ at most in how the bats hang.
pub spec fn is_reseated(before: Season, after: Season) -> Bool {
  before.stage is :night
    and after.seed == before.seed
    and only_plans_tonight(before, after)
    and after.tonight.hand_fed == before.tonight.hand_fed
}

// Moving bats spends no feed, and changes nothing that has happened before the sharing.
pub proof fn reseating_leaves_the_night_alone(before: Season, after: Season) {
  require is_reseated(before, after)

  claim if before.latest_dawn() returns now and after.latest_dawn() returns dawn {
    identical(dawn.night, now.night)
  }

  if before.latest_dawn() returns _ and after.latest_dawn() returns _ {
    one = replay(before.seed, before.past + [before.tonight])
    two = replay(after.seed, after.past + [after.tonight])
    same_choices_same_roost(
      one,
      two,
      hunts.unlucky_bats(before.seed),
      before.past,
      before.tonight,
      after.tonight,
      before.past.size,
    )
  }
}
