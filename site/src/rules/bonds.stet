// What the bats remember of each other, and what that makes them willing to give.
import ./bats { Bat, are_kin, bat_count }

const kin_trust = 4
const groomed_trust = 1
const owed_trust = 1
const repaid_trust = 2

// All that one bat knows of another. A favor is a night on which one fed the other.
pub data Bond {
  is_kin: Bool = false,
  days_groomed: Size = 0,
  favors_done: Size = 0,
  favors_had: Size = 0,
}

// How many favors have been answered by one in the other direction.
pub fn Bond.repaid(self) -> Size { min(@favors_done, @favors_had) }

pub fn Bond.owes(self) -> Bool { @favors_had > @favors_done }

pub fn Bond.is_friendship(self) -> Bool { not @is_kin and @repaid() > 0 }

// Only family and friendship outlast the journey to the wild.
pub fn Bond.is_lasting(self) -> Bool { @is_kin or @repaid() > 0 }

// Of two hungry bats, the one who's trusted more is fed first.
pub fn Bond.trust(self) -> Int {
  claim result
    == 4 * Int(@is_kin)
      + Int(@days_groomed > 0)
      + Int(@favors_had > @favors_done)
      + 2 * min(@favors_done, @favors_had)

  kinship = if @is_kin { kin_trust } else { 0 }
  grooming = if @days_groomed > 0 { groomed_trust } else { 0 }
  debt = if @owes() { owed_trust } else { 0 }
  kinship + grooming + debt + repaid_trust * @repaid()
}

// Feeding a bat never costs the giver any of her trust, or any of what she's willing to give.
pub proof fn a_favor_is_never_resented(before: Bond, after: Bond) {
  require after.favors_had > before.favors_had
  require after == Bond { ..before, favors_had: after.favors_had }

  claim after.trust() >= before.trust() and after.generosity() >= before.generosity()
}

// The most portions that she'll give the other in one night.
pub fn Bond.generosity(self) -> Int {
  claim (result == 2) == (@is_kin or (@favors_done > 0 and @favors_had > 0))
  claim (result == 0) == (not @is_lasting() and @days_groomed == 0)
  claim 0 <= result <= 2

  if @is_lasting() { 2 } else if @days_groomed > 0 { 1 } else { 0 }
}

type Tally = [[Size; bat_count]; bat_count]

// The whole roost's memory. Each tally has a row for the bat who acted.
pub type Bonds {
  groomed: Tally = [[0; bat_count]; bat_count],
  fed: Tally = [[0; bat_count]; bat_count],
}
  // Grooming is always mutual.
  claim every bat: Bat {
    every other: Bat {
      @groomed[bat.index()][other.index()] == @groomed[other.index()][bat.index()]
    }
  }

pub fn Bonds.new() -> Bonds {
  claim every bat: Bat {
    every other: Bat {
      result.between(bat, other) == Bond { is_kin: are_kin(bat, other) }
    }
  }

  Bonds {}
}

// The bond as `bat` sees it.
pub fn Bonds.between(self, bat: Bat, other: Bat) -> Bond {
  Bond {
    is_kin: are_kin(bat, other),
    days_groomed: @groomed[bat.index()][other.index()],
    favors_done: @fed[bat.index()][other.index()],
    favors_had: @fed[other.index()][bat.index()],
  }
}

// Two bats never disagree about their past.
pub proof fn both_remember_alike(bonds: Bonds, bat: Bat, other: Bat) {
  spec hers = bonds.between(bat, other)
  claim bonds.between(other, bat)
    == Bond { ..hers, favors_done: hers.favors_had, favors_had: hers.favors_done }
}

pub fn Bonds.note_grooming(edit self, bat: Bat, other: Bat) {
  claim @fed == old @fed
  claim every one: Bat {
    every two: Bat {
      @between(one, two).days_groomed
        == (old self).between(one, two).days_groomed
          + Int((one, two) == (bat, other))
          + Int((two, one) == (bat, other))
    }
  }

  @groomed[bat.index()][other.index()] += 1
  @groomed[other.index()][bat.index()] += 1
}

pub fn Bonds.note_favor(edit self, giver: Bat, taker: Bat) {
  claim @groomed == old @groomed
  claim every one: Bat {
    every two: Bat {
      @between(one, two).favors_done
        == (old self).between(one, two).favors_done + Int((one, two) == (giver, taker))
    }
  }

  @fed[giver.index()][taker.index()] += 1
}

// Friendships begin with grooming: outside a family, there's no favor without it.
pub spec fn Bonds.begin_with_grooming(self) -> Bool {
  every bat: Bat {
    every other: Bat {
      if @between(bat, other).favors_done > 0 and not are_kin(bat, other) {
        @between(bat, other).days_groomed > 0
      }
    }
  }
}

// Her family and her friends.
pub fn Bonds.allies(self, bat: Bat) -> List<Bat> {
  claim every other: Bat {
    result.has(other) == (@between(other, bat).generosity() == 2)
  }

  Bat.all.filter(other => @between(bat, other).is_lasting())
}

pub fn Bonds.friendship_count(self) -> Size {
  bats.pairs(Bat.all).count(((bat, other)) => @between(bat, other).is_friendship())
}

spec fn lasting_part(bond: Bond) -> Bond {
  repaid = min(bond.favors_done, bond.favors_had)
  Bond { is_kin: bond.is_kin, favors_done: repaid, favors_had: repaid }
}

// What's left after the upheaval of a release, which wipes out grooming and favors still owed.
pub fn Bonds.after_journey(self) -> Bonds {
  claim every bat: Bat {
    every other: Bat {
      result.between(bat, other) == lasting_part(@between(bat, other))
    }
  }

  // Family and friends give as much as they did, and nobody else gives anything.
  claim every bat: Bat {
    every other: Bat {
      result.between(bat, other).generosity()
        == if @between(bat, other).generosity() == 2 { 2 } else { 0 }
    }
  }

  var lasting = Bonds()
  for giver in 0..bat_count {
    for taker in 0..bat_count {
      lasting.fed[giver][taker] = min(@fed[giver][taker], @fed[taker][giver])
    }
  }

  lasting
}
