// One night in the sanctuary. A `Roost` goes hunting and becomes a `Night`, in which the keeper may
// feed bats by hand. That ends in a `Dawn`, which has the next Roost.
import ./bats { Bat, bat_count, times_paired }
import ./bonds { Bonds }
import ./fairness { Supper }
import ./perches { Seating, perch_count, perch_size }
import ./sharing { Bellies, Gift, daily_need, full_belly }

// The portions of emergency feed that have to last the whole season.
pub const feed_supply = 6

pub type Feed = Int where 0 <= it <= feed_supply

pub type Roost {
  pub readonly bellies: Bellies,
  pub readonly bonds: Bonds,
  pub readonly feed: Feed,
  pub readonly in_care: List<Bat>,
}
  // A bat who's dangerously hungry at dawn is always in care, and nobody else is.
  claim every bat: Bat { @in_care.has(bat) == (@bellies[bat.index()] < daily_need) }
  claim @bonds.begin_with_grooming()

pub fn Roost.new() -> Roost {
  claim result.feed == feed_supply and identical(result.bonds, Bonds())
  claim every belly in result.bellies { belly == full_belly }

  Roost { bellies: [full_belly; bat_count], bonds: Bonds(), feed: feed_supply, in_care: [] }
}

// The roost after the hunt. Those who are `away` spend this night in care.
pub type Night {
  pub readonly bellies: Bellies,
  pub readonly bonds: Bonds,
  pub readonly feed: Feed,
  pub readonly away: List<Bat>,
  pub readonly missed: List<Bat>,
  pub readonly hand_fed: List<Bat> = [],
}
  claim @bonds.begin_with_grooming()
  // A bat either has nothing to spare or is full, as those in care are.
  claim every bat: Bat {
    @bellies[bat.index()] == full_belly
      or (@bellies[bat.index()] <= daily_need and not @away.has(bat))
  }

// The day uses up what each bat needed for it, and then all but the unlucky drink their fill.
pub fn Roost.hunt(self, unlucky: [Bat]) -> Night {
  claim result.feed == @feed and result.hand_fed.is_empty()
  claim identical(result.bonds, @bonds) and result.away == @in_care

  // Care always works.
  claim every bat in @in_care { result.bellies[bat.index()] == full_belly }

  // A bat in care doesn't hunt, so she can't miss.
  claim every bat: Bat {
    result.missed.has(bat) == (unlucky.has(bat) and not @in_care.has(bat))
  }

  claim every bat: Bat {
    result.bellies[bat.index()]
      == if result.missed.has(bat) { @bellies[bat.index()] - daily_need } else { full_belly }
  }

  // The page has a case for each bat who missed, so no hungry bat is hidden from the keeper.
  claim every bat: Bat {
    result.missed.has(bat) == (result.bellies[bat.index()] < daily_need)
  }

  var bellies = @bellies
  for bat in Bat.all {
    bellies[bat.index()] = @belly_after_hunt(bat, unlucky.has(bat))
  }

  missed = Bat.all.filter(bat => unlucky.has(bat) and not @in_care.has(bat))
  Night { bellies, bonds: @bonds, feed: @feed, away: @in_care, missed }
}

fn Roost.belly_after_hunt(self, bat: Bat, is_unlucky: Bool) -> sharing.Belly {
  if is_unlucky and not @in_care.has(bat) { @bellies[bat.index()] - daily_need } else { full_belly }
}

pub fn Night.shortfall(self, bat: Bat) -> Int { sharing.shortfall(@bellies[bat.index()]) }

// Whether one perch could hold all the hungry bats but one.
pub spec fn Night.has_few_hungry(self) -> Bool {
  Bat.all.count(bat => @shortfall(bat) > 0) <= perch_size + 1
}

pub fn Night.can_hand_feed(self, bat: Bat) -> Bool { @feed > 0 and @shortfall(bat) > 0 }

// Moves one portion from the keeper's supply to a hungry bat. She'll thank nobody for it.
pub fn Night.hand_feed(edit self, bat: Bat) -> ignorable Bool {
  claim result == (old @feed > 0 and (old @bellies)[bat.index()] < daily_need)
  claim @feed == old @feed - (if result { 1 } else { 0 })
  claim @feed + @bellies.sum() == old @feed + (old @bellies).sum()
  claim identical(@bonds, old @bonds)
  claim @away == old @away and @missed == old @missed

  // The portion reaches the bat who was named, and the ledger has her name.
  claim every other: Bat {
    @bellies[other.index()] == (old @bellies)[other.index()] + Int(result and other == bat)
  }

  claim if result { @hand_fed == old @hand_fed + [bat] } else { identical(self, old self) }

  if not @can_hand_feed(bat) { return false }
  @feed -= 1
  @bellies[bat.index()] += 1
  @hand_fed.push(bat)
  true
}

// How a night ended. Its claims hold of every dawn that the page shows or foresees.
pub type Dawn {
  pub readonly night: Night,
  pub readonly seating: Seating,
  pub readonly gifts: List<Gift>,
  pub readonly groomed: List<(Bat, Bat)>,
  pub readonly roost: Roost,
}
  claim Supper {
    before: @night.bellies,
    after: @roost.bellies,
    gifts: @gifts,
    bonds: @night.bonds,
    huddles: @seating.huddles(@night.away),
  }.is_fair()
  // No food crosses an open gap, or passes to or from a bat who's in care.
  claim every gift in @gifts {
    @seating.can_reach(gift.giver, gift.taker)
      and not @night.away.has(gift.giver)
      and not @night.away.has(gift.taker)
  }
  // Each gift in the ledger is remembered as one favor, and nothing else is.
  claim every giver: Bat {
    every taker: Bat {
      @roost.bonds.between(giver, taker).favors_done
        == @night.bonds.between(giver, taker).favors_done
          + Int(@gifts.any(gift => gift.pair() == (giver, taker)))
    }
  }
  // Perch mates groom once, unless either is in care or on her way there, and nobody else does.
  claim every bat: Bat {
    every other: Bat {
      times_paired(@groomed, bat, other) == Int(
        can_groom(@seating, @night.away, bat, other)
          and not @roost.in_care.has(bat)
          and not @roost.in_care.has(other)
      )
    }
  }
  claim every bat: Bat {
    every other: Bat {
      @roost.bonds.between(bat, other).days_groomed
        == @night.bonds.between(bat, other).days_groomed + times_paired(@groomed, bat, other)
    }
  }

spec fn can_groom(seating: Seating, absent: [Bat], bat: Bat, other: Bat) -> Bool {
  bat != other
    and seating.perch_of(bat) == seating.perch_of(other)
    and not absent.has(bat)
    and not absent.has(other)
}

// The bats share, any who are still hungry are taken into care, and the rest settle down to groom.
pub fn Night.until_dawn(self, seating: Seating) -> Dawn {
  claim identical(result.night, self) and result.seating == seating
  claim result.roost.bellies.sum() == @bellies.sum() and result.roost.feed == @feed

  // Generosity never lands a bat in care.
  claim every gift in result.gifts { not result.roost.in_care.has(gift.giver) }
  claim every bat in result.roost.in_care { @bellies[bat.index()] < daily_need }

  var bellies = @bellies
  gifts = sharing.share(edit bellies, @bonds, seating.huddles(@away))
  in_care = Bat.all.filter(bat => bellies[bat.index()] < daily_need)
  groomed = grooming_pairs(seating, @away + in_care)
  prove every bat: Bat {
    (@away + in_care).has(bat) == (@away.has(bat) or in_care.has(bat))
  }

  bonds = remember(@bonds, gifts, groomed)
  prove every giver: Bat {
    every taker: Bat {
      gifts.count(gift => gift.pair() == (giver, taker))
        == Int(gifts.any(gift => gift.pair() == (giver, taker)))
    }
  }

  prove every gift in gifts {
    bats.are_kin(gift.giver, gift.taker) or @bonds.between(gift.giver, gift.taker).days_groomed > 0
  }

  prove every giver: Bat {
    every taker: Bat {
      if gifts.any(gift => gift.pair() == (giver, taker)) {
        bats.are_kin(giver, taker) or @bonds.between(giver, taker).days_groomed > 0
      }
    }
  }

  roost = Roost { bellies, bonds, feed: @feed, in_care }
  Dawn { night: self, seating, gifts, groomed, roost }
}

fn grooming_pairs(seating: Seating, absent: [Bat]) -> List<(Bat, Bat)> {
  claim every bat: Bat {
    every other: Bat {
      times_paired(result, bat, other) == Int(can_groom(seating, absent, bat, other))
    }
  }

  var groomed = List<(Bat, Bat)>()
  for perch in 0..perch_count {
    invariant every bat: Bat {
      every other: Bat {
        times_paired(groomed, bat, other)
          == Int(can_groom(seating, absent, bat, other) and seating.perch_of(bat) < perch)
      }
    }

    groomed.append(bats.pairs(seating.perch_mates(perch, absent)))
  }

  groomed
}

fn remember(take bonds: Bonds, gifts: [Gift], groomed: [(Bat, Bat)]) -> Bonds {
  claim every giver: Bat {
    every taker: Bat {
      result.between(giver, taker).favors_done
        == (old bonds).between(giver, taker).favors_done
          + gifts.count(gift => gift.pair() == (giver, taker))
    }
  }

  claim every bat: Bat {
    every other: Bat {
      result.between(bat, other).days_groomed
        == (old bonds).between(bat, other).days_groomed + times_paired(groomed, bat, other)
    }
  }

  for gift in gifts { bonds.note_favor(gift.giver, gift.taker) }
  for (bat, other) in groomed { bonds.note_grooming(bat, other) }
  bonds
}
