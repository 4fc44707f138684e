// What the bats remember of each other, and what that makes them willing to give.
import ./bats { Bat, are_kin, bat_count }

const kin_trust = 4
const groomed_trust = 1
const owed_trust = 1
const repaid_trust = 2

// All that one bat knows of another. A favor is a night on which one fed the other.
pub data Bond {
  is_kin: Bool = false,
  days_groomed: Size = 0,
  favors_done: Size = 0,
  favors_had: Size = 0,
}

// How many favors have been answered by one in the other direction.
pub fn Bond.repaid(self) -> Size { min(@favors_done, @favors_had) }

pub fn Bond.owes(self) -> Bool { @favors_had > @favors_done }

pub fn Bond.is_friendship(self) -> Bool { not @is_kin and @repaid() > 0 }

// Only family and friendship outlast the journey to the wild.
pub fn Bond.is_lasting(self) -> Bool { @is_kin or @repaid() > 0 }

// Of two hungry bats, the one who's trusted more is fed first.
pub fn Bond.trust(self) -> Int {
  kinship = if @is_kin { kin_trust } else { 0 }
  grooming = if @days_groomed > 0 { groomed_trust } else { 0 }
  debt = if @owes() { owed_trust } else { 0 }
  kinship + grooming + debt + repaid_trust * @repaid()
}

// The most portions that she'll give the other in one night.
pub fn Bond.generosity(self) -> Int {
  claim (result == 2) == (@is_kin or (@favors_done > 0 and @favors_had > 0))
  claim (result == 0) == (not @is_lasting() and @days_groomed == 0)
  claim 0 <= result <= 2

  if @is_lasting() { 2 } else if @days_groomed > 0 { 1 } else { 0 }
}

type Tally = [[Size; bat_count]; bat_count]

// The whole roost's memory. Each tally has a row for the bat who acted.
pub type Bonds {
  groomed: Tally = [[0; bat_count]; bat_count],
  fed: Tally = [[0; bat_count]; bat_count],
}

pub fn Bonds.new() -> Bonds { Bonds {} }

// The bond as `bat` sees it.
pub fn Bonds.between(self, bat: Bat, other: Bat) -> Bond {
  Bond {
    is_kin: are_kin(bat, other),
    days_groomed: @groomed[bat.index()][other.index()],
    favors_done: @fed[bat.index()][other.index()],
    favors_had: @fed[other.index()][bat.index()],
  }
}

// Grooming is always mutual.
pub fn Bonds.note_grooming(edit self, bat: Bat, other: Bat) {
  claim @fed == old @fed

  @groomed[bat.index()][other.index()] += 1
  @groomed[other.index()][bat.index()] += 1
}

pub fn Bonds.note_favor(edit self, giver: Bat, taker: Bat) {
  @fed[giver.index()][taker.index()] += 1
}

// Her family and her friends.
pub fn Bonds.allies(self, bat: Bat) -> List<Bat> {
  Bat.all.filter(other => @between(bat, other).is_lasting())
}

pub fn Bonds.friendship_count(self) -> Size {
  bats.pairs(Bat.all).count(((bat, other)) => @between(bat, other).is_friendship())
}

// What's left after the upheaval of a release, which wipes out grooming and favors still owed.
pub fn Bonds.after_journey(self) -> Bonds {
  var lasting = Bonds()
  for giver in 0..bat_count {
    for taker in 0..bat_count {
      lasting.fed[giver][taker] = min(@fed[giver][taker], @fed[taker][giver])
    }
  }

  lasting
}
