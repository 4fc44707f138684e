// How food passes from bat to bat. The sanctuary and the wild both go by this one rule.
import ./bats { Bat, bat_count }
import ./bonds { Bonds }

pub const full_belly = 5

// A bat needs this many portions to reach tomorrow. With fewer she's hungry, and if she still has
// fewer at dawn, she's in danger.
pub const daily_need = 3

pub type Belly = Int where 0 <= it <= full_belly
pub type Bellies = [Belly; bat_count]

pub fn spare(belly: Belly) -> Int { max(belly - daily_need, 0) }

pub fn shortfall(belly: Belly) -> Int { max(daily_need - belly, 0) }

// Bats who hang close enough to feed each other.
pub type Huddle = List<Bat>

pub fn are_together(huddles: [Huddle], bat: Bat, other: Bat) -> Bool {
  huddles.any(huddle => huddle.has(bat) and huddle.has(other))
}

pub data Gift { giver: Bat, taker: Bat, portions: Belly }

pub fn given(gifts: [Gift], bat: Bat) -> Int {
  gifts.sum(gift => if gift.giver == bat { gift.portions } else { 0 })
}

pub fn received(gifts: [Gift], bat: Bat) -> Int {
  gifts.sum(gift => if gift.taker == bat { gift.portions } else { 0 })
}

// One bat's willingness to give another up to `limit` portions.
data Offer { giver: Bat, taker: Bat, trust: Int, limit: Int }

fn offer(bonds: Bonds, giver: Bat, taker: Bat) -> Offer {
  bond = bonds.between(giver, taker)
  Offer { giver, taker, trust: bond.trust(), limit: bond.generosity() }
}

// The most trusting come first, and ties go by the alphabet.
fn ranked_offers(bonds: Bonds, huddles: [Huddle]) -> List<Offer> {
  claim every it in result {
    it == offer(bonds, it.giver, it.taker) and are_together(huddles, it.giver, it.taker)
  }

  claim every giver: Bat {
    every taker: Bat {
      if are_together(huddles, giver, taker) { result.has(offer(bonds, giver, taker)) }
    }
  }

  claim every later in 0..result.size {
    every earlier in 0..later { result[earlier].trust >= result[later].trust }
  }

  var offers = List<Offer>()
  for from, giver in Bat.all {
    invariant every done in Bat.all[..from] {
      every taker: Bat {
        if are_together(huddles, done, taker) { offers.has(offer(bonds, done, taker)) }
      }
    }

    takers = Bat.all.filter(taker => are_together(huddles, giver, taker))
    offers.extend(takers.map(taker => offer(bonds, giver, taker)))
  }

  offers.sorted_by(it => -it.trust)
}

// Whether the giver gave this taker all that she's willing to.
spec fn gave_her_limit(gifts: [Gift], bonds: Bonds, giver: Bat, taker: Bat) -> Bool {
  limit = bonds.between(giver, taker).generosity()
  limit == 0 or gifts.has(Gift { giver, taker, portions: limit })
}

// Whether the taker has had all of the offer, or has no need of the rest.
spec fn is_met(it: Offer, bellies: Bellies, gifts: [Gift]) -> Bool {
  bellies[it.taker.index()] >= daily_need
    or it.limit == 0
    or gifts.has(Gift { giver: it.giver, taker: it.taker, portions: it.limit })
}

// Lets every bat feed whom she will, and returns the gifts in the order that they were made.
pub fn share(edit bellies: Bellies, bonds: Bonds, huddles: [Huddle]) -> List<Gift> {
  // Portions only move, and the gifts account for every one that does.
  claim bellies.sum() == (old bellies).sum()
  claim every bat: Bat {
    bellies[bat.index()] == (old bellies)[bat.index()] + received(result, bat) - given(result, bat)
  }

  // Nobody gives away what she needs, and nobody is given more than she needs.
  claim every at in 0..bat_count {
    min((old bellies)[at], daily_need) <= bellies[at] <= max((old bellies)[at], daily_need)
  }

  claim every gift in result { bellies[gift.giver.index()] >= daily_need }

  // A gift is whole portions, to a bat within reach, and no more than their bond allows.
  claim every gift in result {
    1 <= gift.portions <= bonds.between(gift.giver, gift.taker).generosity()
      and are_together(huddles, gift.giver, gift.taker)
  }

  // Nobody stays hungry beside a bat who could give her more, and is willing to.
  claim every giver: Bat {
    every taker: Bat {
      if are_together(huddles, giver, taker)
          and bellies[giver.index()] > daily_need
          and bellies[taker.index()] < daily_need {
        gave_her_limit(result, bonds, giver, taker)
      }
    }
  }

  // A giver never passes over a hungry bat for one whom she trusts less.
  claim every gift in result {
    every other: Bat {
      if are_together(huddles, gift.giver, other)
          and bellies[other.index()] < daily_need
          and bonds.between(gift.giver, other).trust()
            > bonds.between(gift.giver, gift.taker).trust() {
        gave_her_limit(result, bonds, gift.giver, other)
      }
    }
  }

  offers = ranked_offers(bonds, huddles)
  var gifts = List<Gift>()
  for at, next in offers {
    invariant every bat: Bat {
      bellies[bat.index()] == (old bellies)[bat.index()] + received(gifts, bat) - given(gifts, bat)
    }

    invariant every past in offers[..at] {
      bellies[past.giver.index()] <= daily_need or is_met(past, bellies, gifts)
    }

    invariant every gift in gifts {
      every other in offers {
        if other.giver == gift.giver
            and other.trust > bonds.between(gift.giver, gift.taker).trust() {
          is_met(other, bellies, gifts)
        }
      }
    }

    (from, to) = (next.giver.index(), next.taker.index())
    portions = min(next.limit, min(spare(bellies[from]), shortfall(bellies[to])))
    if portions <= 0 { continue }
    bellies[from] -= portions
    bellies[to] += portions
    gifts.push(Gift { giver: next.giver, taker: next.taker, portions })
  }

  gifts
}
