// What has to be true of any night's sharing, in the sanctuary or in the wild. None of this runs.
import ./bats { Bat, bat_count }
import ./bonds { Bonds }
import ./sharing { Bellies, Gift, Huddle, are_together, daily_need, given, received }

pub data Supper {
  before: Bellies,
  after: Bellies,
  gifts: List<Gift>,
  bonds: Bonds,
  huddles: List<Huddle>,
}

pub spec fn Supper.is_fair(self) -> Bool {
  @adds_up()
    and @starves_no_giver()
    and @feeds_only_the_hungry()
    and @keeps_to_reach_and_limits()
    and @leaves_nobody_needlessly_hungry()
    and @favors_the_trusted()
    and @goes_in_turn()
}

// Portions only move, and the gifts account for every one that does.
pub spec fn Supper.adds_up(self) -> Bool {
  @after.sum() == @before.sum() and every bat: Bat {
    @after[bat.index()] == @before[bat.index()] + received(@gifts, bat) - given(@gifts, bat)
  }
}

// Nobody gives away what she needs, and nobody is given more than she needs.
pub spec fn Supper.starves_no_giver(self) -> Bool {
  stops_at_need = every at in 0..bat_count {
    min(@before[at], daily_need) <= @after[at] <= max(@before[at], daily_need)
  }

  stops_at_need and every gift in @gifts { @after[gift.giver.index()] >= daily_need }
}

// No food is passed on or traded back, which would earn favors and leave the bellies as they were.
pub spec fn Supper.feeds_only_the_hungry(self) -> Bool {
  every gift in @gifts {
    @before[gift.taker.index()] < daily_need < @before[gift.giver.index()]
  }
}

// A gift is whole portions, to a bat within reach, and no more than their bond allows. A giver
// feeds a taker only once, so her limit is for the whole night, and it counts as one favor.
pub spec fn Supper.keeps_to_reach_and_limits(self) -> Bool {
  is_once_each = every later in 0..@gifts.size {
    every earlier in 0..later { @gifts[earlier].pair() != @gifts[later].pair() }
  }

  is_once_each and every gift in @gifts {
    1 <= gift.portions <= @bonds.between(gift.giver, gift.taker).generosity()
      and are_together(@huddles, gift.giver, gift.taker)
  }
}

// Nobody stays hungry beside a bat who could give her more, and is willing to.
pub spec fn Supper.leaves_nobody_needlessly_hungry(self) -> Bool {
  every giver: Bat {
    every taker: Bat {
      if are_together(@huddles, giver, taker)
          and @after[giver.index()] > daily_need
          and @after[taker.index()] < daily_need {
        gave_her_limit(@gifts, @bonds, giver, taker)
      }
    }
  }
}

// A giver never passes over a hungry bat for one whom she trusts less.
pub spec fn Supper.favors_the_trusted(self) -> Bool {
  every gift in @gifts {
    every other: Bat {
      if are_together(@huddles, gift.giver, other)
          and @after[other.index()] < daily_need
          and @bonds.between(gift.giver, other).trust()
            > @bonds.between(gift.giver, gift.taker).trust() {
        gave_her_limit(@gifts, @bonds, gift.giver, other)
      }
    }
  }
}

// Gifts are made in turn, and nobody loses the chance of a favor to a bat whose turn is later.
pub spec fn Supper.goes_in_turn(self) -> Bool {
  is_in_order = every later in 0..@gifts.size {
    every earlier in 0..later {
      goes_before(@bonds, @gifts[earlier].pair(), @gifts[later].pair())
    }
  }

  is_in_order and every giver: Bat {
    every taker: Bat {
      if are_together(@huddles, giver, taker) { had_her_turn(@gifts, @after, @bonds, giver, taker) }
    }
  }
}

// Whether one giver and taker have their turn before another two. The most trusting giver goes
// first, and ties go by the alphabet: the givers' names, and then the takers'.
pub spec fn goes_before(bonds: Bonds, first: (Bat, Bat), second: (Bat, Bat)) -> Bool {
  first_trust = bonds.between(first.0, first.1).trust()
  second_trust = bonds.between(second.0, second.1).trust()
  first_trust > second_trust or (first_trust == second_trust and is_alphabetical(first, second))
}

pub spec fn is_alphabetical(first: (Bat, Bat), second: (Bat, Bat)) -> Bool {
  first.0.index() < second.0.index() or (first.0 == second.0 and first.1.index() < second.1.index())
}

// Whether the giver gave this taker all that she's willing to.
spec fn gave_her_limit(gifts: [Gift], bonds: Bonds, giver: Bat, taker: Bat) -> Bool {
  limit = bonds.between(giver, taker).generosity()
  limit == 0 or gifts.has(Gift { giver, taker, portions: limit })
}

// She gave her limit, unless her spare food or the taker's need ran out by the end of their turn.
pub spec fn had_her_turn(
  gifts: [Gift],
  after: Bellies,
  bonds: Bonds,
  giver: Bat,
  taker: Bat,
) -> Bool {
  had_no_more = after[giver.index()] <= daily_need and every gift in gifts {
    if gift.giver == giver { not goes_before(bonds, (giver, taker), gift.pair()) }
  }

  needed_no_more = after[taker.index()] >= daily_need and every gift in gifts {
    if gift.taker == taker { not goes_before(bonds, (giver, taker), gift.pair()) }
  }

  gave_her_limit(gifts, bonds, giver, taker) or had_no_more or needed_no_more
}
