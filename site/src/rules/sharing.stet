// How food passes from bat to bat. The sanctuary and the wild both go by this one rule.
import ./bats { Bat, bat_count }
import ./bonds { Bonds }
import ./fairness { Supper, goes_before, had_her_turn, is_alphabetical }

pub const full_belly = 5

// A bat needs this many portions to reach tomorrow. With fewer she's hungry, and if she still has
// fewer at dawn, she's in danger.
pub const daily_need = 3

pub type Belly = Int where 0 <= it <= full_belly
pub type Bellies = [Belly; bat_count]

pub fn spare(belly: Belly) -> Int { max(belly - daily_need, 0) }

pub fn shortfall(belly: Belly) -> Int { max(daily_need - belly, 0) }

// Bats who hang close enough to feed each other.
pub type Huddle = List<Bat>

pub fn are_together(huddles: [Huddle], bat: Bat, other: Bat) -> Bool {
  huddles.any(huddle => huddle.has(bat) and huddle.has(other))
}

pub data Gift { giver: Bat, taker: Bat, portions: Belly }

pub fn Gift.pair(self) -> (Bat, Bat) { (@giver, @taker) }

pub fn given(gifts: [Gift], bat: Bat) -> Int {
  gifts.sum(gift => if gift.giver == bat { gift.portions } else { 0 })
}

pub fn received(gifts: [Gift], bat: Bat) -> Int {
  gifts.sum(gift => if gift.taker == bat { gift.portions } else { 0 })
}

// One bat's willingness to give another up to `limit` portions.
data Offer { giver: Bat, taker: Bat, trust: Int, limit: Int }

spec fn Offer.pair(self) -> (Bat, Bat) { (@giver, @taker) }

fn offer(bonds: Bonds, giver: Bat, taker: Bat) -> Offer {
  bond = bonds.between(giver, taker)
  Offer { giver, taker, trust: bond.trust(), limit: bond.generosity() }
}

// An offer for each two bats within reach, in the order of their turns.
fn ranked_offers(bonds: Bonds, huddles: [Huddle]) -> List<Offer> {
  claim every it in result {
    it == offer(bonds, it.giver, it.taker) and are_together(huddles, it.giver, it.taker)
  }

  claim every giver: Bat {
    every taker: Bat {
      if are_together(huddles, giver, taker) { result.has(offer(bonds, giver, taker)) }
    }
  }

  claim every later in 0..result.size {
    every earlier in 0..later {
      goes_before(bonds, result[earlier].pair(), result[later].pair())
    }
  }

  var offers = List<Offer>()
  for from, giver in Bat.all {
    invariant every done in Bat.all[..from] {
      every taker: Bat {
        if are_together(huddles, done, taker) { offers.has(offer(bonds, done, taker)) }
      }
    }

    invariant every it in offers { it.giver.index() < from }
    invariant every later in 0..offers.size {
      every earlier in 0..later {
        is_alphabetical(offers[earlier].pair(), offers[later].pair())
      }
    }

    takers = Bat.all.filter(taker => are_together(huddles, giver, taker))
    prove giver.index() == from
    prove every later in 0..takers.size {
      every earlier in 0..later { takers[earlier].index() < takers[later].index() }
    }

    offers.extend(takers.map(taker => offer(bonds, giver, taker)))
  }

  offers.sorted_by(it => -it.trust)
}

// Whether the taker has had all of the offer, or has no need of the rest.
spec fn is_met(it: Offer, bellies: Bellies, gifts: [Gift]) -> Bool {
  bellies[it.taker.index()] >= daily_need
    or it.limit == 0
    or gifts.has(Gift { giver: it.giver, taker: it.taker, portions: it.limit })
}

// Lets every bat feed whom she will, and returns the gifts in the order that they were made.
pub fn share(edit bellies: Bellies, bonds: Bonds, huddles: [Huddle]) -> List<Gift> {
  claim Supper { before: old bellies, after: bellies, gifts: result, bonds, huddles }.is_fair()

  offers = ranked_offers(bonds, huddles)
  var gifts = List<Gift>()
  for at, next in offers {
    invariant every bat: Bat {
      bellies[bat.index()] == (old bellies)[bat.index()] + received(gifts, bat) - given(gifts, bat)
    }

    invariant every place in 0..bat_count {
      min((old bellies)[place], daily_need)
        <= bellies[place]
        <= max((old bellies)[place], daily_need)
    }

    invariant every gift in gifts {
      (old bellies)[gift.taker.index()] < daily_need < (old bellies)[gift.giver.index()]
        and 1 <= gift.portions <= bonds.between(gift.giver, gift.taker).generosity()
        and are_together(huddles, gift.giver, gift.taker)
    }

    invariant bellies.sum() == (old bellies).sum()
    invariant every later in 0..gifts.size {
      every earlier in 0..later {
        goes_before(bonds, gifts[earlier].pair(), gifts[later].pair())
      }
    }

    invariant every past in offers[..at] {
      bellies[past.giver.index()] <= daily_need or is_met(past, bellies, gifts)
    }

    invariant every gift in gifts {
      every other in offers {
        if other.giver == gift.giver
            and other.trust > bonds.between(gift.giver, gift.taker).trust() {
          is_met(other, bellies, gifts)
        }
      }
    }

    invariant every gift in gifts {
      every later in at..offers.size { goes_before(bonds, gift.pair(), offers[later].pair()) }
    }

    invariant every past in offers[..at] {
      had_her_turn(gifts, bellies, bonds, past.giver, past.taker)
    }

    (from, to) = (next.giver.index(), next.taker.index())
    portions = min(next.limit, min(spare(bellies[from]), shortfall(bellies[to])))
    if portions <= 0 { continue }
    bellies[from] -= portions
    bellies[to] += portions
    gifts.push(Gift { giver: next.giver, taker: next.taker, portions })
  }

  gifts
}
