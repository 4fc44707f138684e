// Who hangs where. There are three perches in a row, with three places on each.
import json { Json }
import ./bats { Bat, bat_count }
import ./sharing { Huddle, are_together }

pub const perch_count = 3
pub const perch_size = 3

pub type Place = Int where 0 <= it < bat_count
pub type Perch = Int where 0 <= it < perch_count

// Gap 0 is between the first two perches, and gap 1 is between the last two.
pub type Gap = Int where 0 <= it < perch_count - 1

pub type Seating { pub readonly places: [Bat; bat_count], pub readonly is_closed: [Bool; 2] }
  // Every bat has a place. Since there are just as many places, nobody has two.
  claim every bat in Bat.all { @places.has(bat) }

pub Seating is Json

// The keeper finds Bruma on a different perch from her mother, which is the first thing to mend.
pub fn Seating.new() -> Seating {
  Seating {
    places: [:alba, :greta, :eco, :haba, :bruma, :fresa, :canela, :dulce, :isla],
    is_closed: [false, false],
  }
}

pub fn Seating.place_of(self, bat: Bat) -> Place {
  claim @places[result] == bat
  claim every place in 0..bat_count {
    if @places[place] == bat { place == result }
  }

  // Nine bats fill nine places, so none of them has a second.
  proof pigeonhole(Bat.all, it => it, @places)
  @places.find(bat) else panic("every bat has a place")
}

pub fn Seating.perch_of(self, bat: Bat) -> Perch { @place_of(bat) / perch_size }

pub fn Seating.swap(edit self, bat: Bat, other: Bat) {
  claim @is_closed == old @is_closed
  claim every place, was in old @places {
    @places[place] == if was == bat { other } else if was == other { bat } else { was }
  }

  (here, there) = (@place_of(bat), @place_of(other))
  @places.swap(here, there)
}

pub fn Seating.set_gap(edit self, gap: Gap, is_closed: Bool) {
  claim @places == old @places
  claim @is_closed[gap] == is_closed and @is_closed[1 - gap] == (old @is_closed)[1 - gap]

  @is_closed[gap] = is_closed
}

// Two bats can reach each other unless there's an open gap between them.
pub spec fn Seating.can_reach(self, bat: Bat, other: Bat) -> Bool {
  every gap in 0..2 {
    @is_closed[gap] or (@perch_of(bat) <= gap) == (@perch_of(other) <= gap)
  }
}

// The bats on one perch, who groom each other. Any who are away leave their places empty.
pub fn Seating.perch_mates(self, perch: Perch, away: [Bat]) -> List<Bat> {
  claim every bat: Bat {
    result.has(bat) == (@perch_of(bat) == perch and not away.has(bat))
  }

  claim result.all_distinct(bat => bat)

  @places[perch * perch_size..(perch + 1) * perch_size].filter(bat => not away.has(bat))
}

// Perches that are pushed together make one huddle.
pub fn Seating.huddles(self, away: [Bat]) -> List<Huddle> {
  claim every huddle in result {
    every bat in huddle { not away.has(bat) }
  }

  claim every bat: Bat {
    every other: Bat {
      are_together(result, bat, other)
        == (@can_reach(bat, other) and not away.has(bat) and not away.has(other))
    }
  }

  first = @perch_mates(0, away)
  middle = @perch_mates(1, away)
  last = @perch_mates(2, away)
  match (@is_closed[0], @is_closed[1]) {
    (false, false) => [first, middle, last]
    (true, false) => [first + middle, last]
    (false, true) => [first, middle + last]
    (true, true) => [first + middle + last]
  }
}
