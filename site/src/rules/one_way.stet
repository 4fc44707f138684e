// The rules of sharing leave no choice. So two suppers with the same bellies, bonds and reach end
// alike, whatever order the bats are listed in. None of this runs.
import ./bats { Bat }
import ./fairness { Supper, goes_before, had_her_turn }
import ./sharing { Gift, are_together, daily_need, given, received }

pub spec fn begin_alike(one: Supper, two: Supper) -> Bool {
  one.is_fair()
    and two.is_fair()
    and one.before == two.before
    and identical(one.bonds, two.bonds)
    and every giver: Bat {
      every taker: Bat {
        are_together(one.huddles, giver, taker) == are_together(two.huddles, giver, taker)
      }
    }
}

pub proof fn suppers_end_alike(one: Supper, two: Supper) {
  require begin_alike(one, two)

  claim one.gifts == two.gifts and one.after == two.after

  first_gifts_agree(one, two, max(one.gifts.size, two.gifts.size))
}

proof fn first_gifts_agree(one: Supper, two: Supper, count: Int) {
  require begin_alike(one, two) and 0 <= count <= max(one.gifts.size, two.gifts.size)

  claim count <= one.gifts.size
    and count <= two.gifts.size
    and one.gifts[..count] == two.gifts[..count]

  if count == 0 { return }
  at = count - 1
  first_gifts_agree(one, two, at)
  if comes_no_later(one, two, at) { next_gift_is_matched(one, two, at) }
  if comes_no_later(two, one, at) { next_gift_is_matched(two, one, at) }
}

spec fn comes_no_later(one: Supper, two: Supper, at: Int) -> Bool {
  0 <= at < one.gifts.size
    and (at >= two.gifts.size
      or not goes_before(one.bonds, two.gifts[at].pair(), one.gifts[at].pair()))
}

// The two bats have their turn at the other supper too, with as much to spare and as much need.
proof fn next_gift_is_matched(one: Supper, two: Supper, at: Int) {
  require begin_alike(one, two) and comes_no_later(one, two, at)
  require at <= two.gifts.size and one.gifts[..at] == two.gifts[..at]

  claim at < two.gifts.size
    and two.gifts[at].pair() == one.gifts[at].pair()
    and two.gifts[at].portions >= one.gifts[at].portions

  next = one.gifts[at]
  (giver, taker) = next.pair()
  is_matched = at < two.gifts.size and two.gifts[at].pair() == next.pair()
  matched = if is_matched { two.gifts[at].portions } else { 0 }
  end = at + Int(is_matched)
  prove every later in end..two.gifts.size {
    goes_before(one.bonds, next.pair(), two.gifts[later].pair())
  }

  prove every earlier in 0..at { two.gifts[earlier].pair() != next.pair() }
  prove had_her_turn(two.gifts, two.after, two.bonds, giver, taker)
  if two.gifts.has(Gift { giver, taker, portions: two.bonds.between(giver, taker).generosity() }) {
    return
  }

  totals_so_far(one.gifts, at, giver)
  totals_so_far(one.gifts, at, taker)
  prove received(one.gifts, giver) == 0 and received(two.gifts, giver) == 0
  prove given(one.gifts, taker) == 0 and given(two.gifts, taker) == 0
  if two.after[giver.index()] <= daily_need
      and every later in end..two.gifts.size { two.gifts[later].giver != giver } {
    totals_end_at(two.gifts, end, giver)
    prove given(two.gifts, giver) == given(two.gifts[..at], giver) + matched
  } else {
    totals_end_at(two.gifts, end, taker)
    prove received(two.gifts, taker) == received(two.gifts[..at], taker) + matched
  }
}

proof fn totals_so_far(gifts: [Gift], at: Int, bat: Bat) {
  require 0 <= at < gifts.size

  claim given(gifts, bat) >= given(gifts[..at], bat) + given([gifts[at]], bat)
  claim received(gifts, bat) >= received(gifts[..at], bat) + received([gifts[at]], bat)
}

proof fn totals_end_at(gifts: [Gift], end: Int, bat: Bat) {
  require 0 <= end <= gifts.size

  claim if every later in end..gifts.size { gifts[later].giver != bat } {
    given(gifts, bat) == given(gifts[..end], bat)
  }

  claim if every later in end..gifts.size { gifts[later].taker != bat } {
    received(gifts, bat) == received(gifts[..end], bat)
  }
}
