// A whole game. Only the keeper's choices are kept, and the roost is worked out by playing them
// again, so not even a save that was edited by hand can put it in a state that breaks the rules.
import json { Json }
import ./bats { Bat }
import ./hunts { season_length }
import ./perches { Gap, Seating }
import ./release { Groups, Site }
import ./roost { Dawn, Night, Roost }

pub const last_seed = 9999

pub type Seed = Int where 1 <= it <= last_seed

// What the keeper did on one night. A bat is in `hand_fed` once for each portion.
pub data Choices { seating: Seating, hand_fed: List<Bat> = [] }

pub type Stage = night | dawn | choosing(Groups) | released(Groups)

pub type Season {
  pub readonly seed: Seed,
  pub readonly past: List<Choices> = [],
  pub readonly tonight: Choices,
  pub readonly stage: Stage = :night,
}
  claim match @stage {
    :night => @past.size < season_length
    :dawn => 1 <= @past.size <= season_length
    :choosing(_) => @past.size == season_length
    :released(groups) => @past.size == season_length and groups.fit()
  }

pub Season is Json

pub fn Season.new(seed: Seed) -> Season { Season { seed, tonight: Choices { seating: Seating() } } }

fn begin_night(roost: Roost, unlucky: [Bat], choices: Choices) -> Night {
  var night = roost.hunt(unlucky)
  for bat in choices.hand_fed { night.hand_feed(bat) }
  night
}

// How each of these nights ended.
pub fn replay(seed: Seed, nights: [Choices]) -> List<Dawn> {
  claim result.size == nights.size

  unlucky = hunts.unlucky_bats(seed)
  var roost = Roost(), dawns = List<Dawn>()
  for at, choices in nights {
    dawn = begin_night(roost, unlucky[at], choices).until_dawn(choices.seating)
    roost = dawn.roost
    dawns.push(dawn)
  }

  dawns
}

// The latest dawn. During a night, that's the dawn to come, if the keeper changes nothing more.
pub fn Season.latest_dawn(self) -> Dawn {
  nights = if @stage is :night { @past + [@tonight] } else { @past }
  replay(@seed, nights).last() else panic("a season always has a night")
}

// Counted from 1. A dawn has the number of the night that it ends.
pub fn Season.night_number(self) -> Int {
  if @stage is :night { @past.size + 1 } else { @past.size }
}

// Each of the keeper's moves does nothing at any stage but its own.

pub fn Season.swap(edit self, bat: Bat, other: Bat) {
  if @stage is :night { @tonight.seating.swap(bat, other) }
}

pub fn Season.set_gap(edit self, gap: Gap, is_closed: Bool) {
  if @stage is :night { @tonight.seating.set_gap(gap, is_closed) }
}

pub fn Season.hand_feed(edit self, bat: Bat) {
  if @stage is :night and @latest_dawn().night.can_hand_feed(bat) { @tonight.hand_fed.push(bat) }
}

pub fn Season.take_back_feed(edit self, bat: Bat) {
  if @tonight.hand_fed.find(bat) is some(at) { _ = @tonight.hand_fed.remove(at) }
}

pub fn Season.wait_for_dawn(edit self) {
  if @stage is not :night { return }
  @past.push(@tonight)
  @tonight.hand_fed.clear()
  @stage = :dawn
}

// Goes on to the next night, or after the last one, to the choice of groups.
pub fn Season.leave_dawn(edit self) {
  if @stage is not :dawn { return }
  @stage = if @past.size < season_length {
    :night
  } else {
    :choosing(Groups(@tonight.seating.places[..release.site_room]))
  }
}

pub fn Season.regroup(edit self, bat: Bat, site: Site, position: Size) {
  :choosing(groups) = @stage else return
  var moved = groups
  moved.move(bat, site, position)
  @stage = :choosing(moved)
}

pub fn Season.release(edit self) {
  if @stage is :choosing(groups) and groups.fit() { @stage = :released(groups) }
}
