// How food passes from bat to bat. The sanctuary and the wild both go by this one rule.
import ./bats { Bat, bat_count }
import ./bonds { Bonds }

pub const full_belly = 5

// A bat needs this many portions to reach tomorrow. With fewer she's hungry, and if she still has
// fewer at dawn, she's in danger.
pub const daily_need = 3

pub type Belly = Int where 0 <= it <= full_belly
pub type Bellies = [Belly; bat_count]

pub fn spare(belly: Belly) -> Int { max(belly - daily_need, 0) }

pub fn shortfall(belly: Belly) -> Int { max(daily_need - belly, 0) }

// Bats who hang close enough to feed each other.
pub type Huddle = List<Bat>

pub fn are_together(huddles: [Huddle], bat: Bat, other: Bat) -> Bool {
  huddles.any(huddle => huddle.has(bat) and huddle.has(other))
}

pub data Gift { giver: Bat, taker: Bat, portions: Belly }

pub fn Gift.pair(self) -> (Bat, Bat) { (@giver, @taker) }

pub fn given(gifts: [Gift], bat: Bat) -> Int {
  gifts.sum(gift => if gift.giver == bat { gift.portions } else { 0 })
}

pub fn received(gifts: [Gift], bat: Bat) -> Int {
  gifts.sum(gift => if gift.taker == bat { gift.portions } else { 0 })
}

// One bat's willingness to give another up to `limit` portions.
data Offer { giver: Bat, taker: Bat, trust: Int, limit: Int }

spec fn Offer.pair(self) -> (Bat, Bat) { (@giver, @taker) }

fn offer(bonds: Bonds, giver: Bat, taker: Bat) -> Offer {
  bond = bonds.between(giver, taker)
  Offer { giver, taker, trust: bond.trust(), limit: bond.generosity() }
}

// Whether one giver and taker have their turn before another two. The most trusting giver goes
// first, and ties go by the alphabet: the givers' names, and then the takers'.
spec fn goes_before(bonds: Bonds, first: (Bat, Bat), second: (Bat, Bat)) -> Bool {
  first_trust = bonds.between(first.0, first.1).trust()
  second_trust = bonds.between(second.0, second.1).trust()
  first_trust > second_trust or (first_trust == second_trust and is_alphabetical(first, second))
}

spec fn is_alphabetical(first: (Bat, Bat), second: (Bat, Bat)) -> Bool {
  first.0.index() < second.0.index() or (first.0 == second.0 and first.1.index() < second.1.index())
}

// An offer for each two bats within reach, in the order of their turns.
fn ranked_offers(bonds: Bonds, huddles: [Huddle]) -> List<Offer> {
  claim every it in result {
    it == offer(bonds, it.giver, it.taker) and are_together(huddles, it.giver, it.taker)
  }

  claim every giver: Bat {
    every taker: Bat {
      if are_together(huddles, giver, taker) { result.has(offer(bonds, giver, taker)) }
    }
  }

  claim every later in 0..result.size {
    every earlier in 0..later {
      goes_before(bonds, result[earlier].pair(), result[later].pair())
    }
  }

  var offers = List<Offer>()
  for from, giver in Bat.all {
    invariant every done in Bat.all[..from] {
      every taker: Bat {
        if are_together(huddles, done, taker) { offers.has(offer(bonds, done, taker)) }
      }
    }

    invariant every it in offers { it.giver.index() < from }
    invariant every later in 0..offers.size {
      every earlier in 0..later {
        is_alphabetical(offers[earlier].pair(), offers[later].pair())
      }
    }

    takers = Bat.all.filter(taker => are_together(huddles, giver, taker))
    prove giver.index() == from
    prove every later in 0..takers.size {
      every earlier in 0..later { takers[earlier].index() < takers[later].index() }
    }

    offers.extend(takers.map(taker => offer(bonds, giver, taker)))
  }

  offers.sorted_by(it => -it.trust)
}

// Whether the giver gave this taker all that she's willing to.
spec fn gave_her_limit(gifts: [Gift], bonds: Bonds, giver: Bat, taker: Bat) -> Bool {
  limit = bonds.between(giver, taker).generosity()
  limit == 0 or gifts.has(Gift { giver, taker, portions: limit })
}

// She gave her limit, unless her spare food or the taker's need ran out by the end of their turn.
spec fn had_her_turn(gifts: [Gift], after: Bellies, bonds: Bonds, giver: Bat, taker: Bat) -> Bool {
  had_no_more = after[giver.index()] <= daily_need and every gift in gifts {
    if gift.giver == giver { not goes_before(bonds, (giver, taker), gift.pair()) }
  }

  needed_no_more = after[taker.index()] >= daily_need and every gift in gifts {
    if gift.taker == taker { not goes_before(bonds, (giver, taker), gift.pair()) }
  }

  gave_her_limit(gifts, bonds, giver, taker) or had_no_more or needed_no_more
}

// Whether the taker has had all of the offer, or has no need of the rest.
spec fn is_met(it: Offer, bellies: Bellies, gifts: [Gift]) -> Bool {
  bellies[it.taker.index()] >= daily_need
    or it.limit == 0
    or gifts.has(Gift { giver: it.giver, taker: it.taker, portions: it.limit })
}

// Lets every bat feed whom she will, and returns the gifts in the order that they were made.
pub fn share(edit bellies: Bellies, bonds: Bonds, huddles: [Huddle]) -> List<Gift> {
  // Portions only move, and the gifts account for every one that does.
  claim bellies.sum() == (old bellies).sum()
  claim every bat: Bat {
    bellies[bat.index()] == (old bellies)[bat.index()] + received(result, bat) - given(result, bat)
  }

  // Nobody gives away what she needs, and nobody is given more than she needs.
  claim every at in 0..bat_count {
    min((old bellies)[at], daily_need) <= bellies[at] <= max((old bellies)[at], daily_need)
  }

  claim every gift in result { bellies[gift.giver.index()] >= daily_need }

  // A gift is whole portions, to a bat within reach, and no more than their bond allows.
  claim every gift in result {
    1 <= gift.portions <= bonds.between(gift.giver, gift.taker).generosity()
      and are_together(huddles, gift.giver, gift.taker)
  }

  // Nobody stays hungry beside a bat who could give her more, and is willing to.
  claim every giver: Bat {
    every taker: Bat {
      if are_together(huddles, giver, taker)
          and bellies[giver.index()] > daily_need
          and bellies[taker.index()] < daily_need {
        gave_her_limit(result, bonds, giver, taker)
      }
    }
  }

  // A giver never passes over a hungry bat for one whom she trusts less.
  claim every gift in result {
    every other: Bat {
      if are_together(huddles, gift.giver, other)
          and bellies[other.index()] < daily_need
          and bonds.between(gift.giver, other).trust()
            > bonds.between(gift.giver, gift.taker).trust() {
        gave_her_limit(result, bonds, gift.giver, other)
      }
    }
  }

  // A giver feeds a taker only once, so her limit is for the whole night, and it's one favor.
  claim every later in 0..result.size {
    every earlier in 0..later { result[earlier].pair() != result[later].pair() }
  }

  // Gifts are made in turn, and nobody loses the chance of a favor to a bat whose turn is later.
  claim every later in 0..result.size {
    every earlier in 0..later {
      goes_before(bonds, result[earlier].pair(), result[later].pair())
    }
  }

  claim every giver: Bat {
    every taker: Bat {
      if are_together(huddles, giver, taker) { had_her_turn(result, bellies, bonds, giver, taker) }
    }
  }

  offers = ranked_offers(bonds, huddles)
  var gifts = List<Gift>()
  for at, next in offers {
    invariant every bat: Bat {
      bellies[bat.index()] == (old bellies)[bat.index()] + received(gifts, bat) - given(gifts, bat)
    }

    invariant every past in offers[..at] {
      bellies[past.giver.index()] <= daily_need or is_met(past, bellies, gifts)
    }

    invariant every gift in gifts {
      every other in offers {
        if other.giver == gift.giver
            and other.trust > bonds.between(gift.giver, gift.taker).trust() {
          is_met(other, bellies, gifts)
        }
      }
    }

    invariant every gift in gifts {
      every later in at..offers.size { goes_before(bonds, gift.pair(), offers[later].pair()) }
    }

    invariant every past in offers[..at] {
      had_her_turn(gifts, bellies, bonds, past.giver, past.taker)
    }

    (from, to) = (next.giver.index(), next.taker.index())
    portions = min(next.limit, min(spare(bellies[from]), shortfall(bellies[to])))
    if portions <= 0 { continue }
    bellies[from] -= portions
    bellies[to] += portions
    gifts.push(Gift { giver: next.giver, taker: next.taker, portions })
  }

  gifts
}
