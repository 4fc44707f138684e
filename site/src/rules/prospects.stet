// The best that any seating can do for one hungry bat.
import ./bats { Bat }
import ./perches { Seating }
import ./reading { feeds, has_food_to_spare }
import ./roost { Dawn, Night }
import ./sharing { Gift, daily_need, given, received }

// What the giver would give her if nobody else asked.
pub fn most_from(night: Night, giver: Bat, bat: Bat) -> Int {
  if has_food_to_spare(night, giver) { night.bonds.between(giver, bat).generosity() } else { 0 }
}

// What the giver does give her.
pub fn passed(gifts: [Gift], giver: Bat, bat: Bat) -> Int {
  gifts.sum(gift => if gift.pair() == (giver, bat) { gift.portions } else { 0 })
}

// The least that any seating leaves her short by. There's no need to search, since at most three
// others are hungry. They can have one perch, which leaves her the other two and their givers.
pub fn least_shortfall(night: Night, bat: Bat) -> Int {
  claim every seating: Seating {
    if night.until_dawn(seating) returns dawn { short_at(dawn, bat) >= result }
  } by {
    if night.until_dawn(seating) returns dawn { no_dawn_does_better(dawn, bat) }
  }

  claim if night.has_few_hungry() {
    any seating: Seating { leaves_short(seating, night, bat, result) }
  }

  proof if night.has_few_hungry() { some_seating_does_as_well(night, bat) }
  max(night.shortfall(bat) - Bat.all.sum(giver => most_from(night, giver, bat)), 0)
}

// The rest of this file is the proof, and never runs.

spec fn short_at(dawn: Dawn, bat: Bat) -> Int {
  max(daily_need - dawn.roost.bellies[bat.index()], 0)
}

spec fn leaves_short(seating: Seating, night: Night, bat: Bat, portions: Int) -> Bool {
  if night.until_dawn(seating) returns dawn { short_at(dawn, bat) == portions }
}

spec fn beyond_help(night: Night, bat: Bat) -> Int {
  max(night.shortfall(bat) - Bat.all.sum(giver => most_from(night, giver, bat)), 0)
}

proof fn received_from_each(gifts: [Gift], bat: Bat) {
  claim received(gifts, bat) == Bat.all.sum(giver => passed(gifts, giver, bat))

  if gifts.size > 0 { received_from_each(gifts[..gifts.size - 1], bat) }
}

pub proof fn passed_is_one_gift(dawn: Dawn, giver: Bat, bat: Bat) {
  claim every gift in dawn.gifts {
    if gift.pair() == (giver, bat) { passed(dawn.gifts, giver, bat) == gift.portions }
  }

  claim 0 <= passed(dawn.gifts, giver, bat) <= most_from(dawn.night, giver, bat)
}

proof fn what_she_lacks(dawn: Dawn, bat: Bat) {
  claim short_at(dawn, bat)
    == dawn.night.shortfall(bat) - Bat.all.sum(giver => passed(dawn.gifts, giver, bat))

  received_from_each(dawn.gifts, bat)
  prove if dawn.night.shortfall(bat) > 0 {
    given(dawn.gifts, bat) == 0
  } else {
    received(dawn.gifts, bat) == 0
  }
}

pub proof fn no_dawn_does_better(dawn: Dawn, bat: Bat) {
  claim short_at(dawn, bat) >= beyond_help(dawn.night, bat)
  claim if every giver: Bat {
    passed(dawn.gifts, giver, bat) == most_from(dawn.night, giver, bat)
  } {
    short_at(dawn, bat) == beyond_help(dawn.night, bat)
  }

  what_she_lacks(dawn, bat)
  prove every giver: Bat {
    passed(dawn.gifts, giver, bat) <= most_from(dawn.night, giver, bat)
  } by {
    passed_is_one_gift(dawn, giver, bat)
  }

  sum_le(
    Bat.all,
    giver => passed(dawn.gifts, giver, bat),
    giver => most_from(dawn.night, giver, bat),
  )
}

// A giver in reach leaves her wanting only because she has fed someone else.
pub proof fn only_another_comes_first(dawn: Dawn, giver: Bat, bat: Bat) {
  require dawn.roost.in_care.has(bat) and dawn.seating.can_reach(giver, bat)
  require passed(dawn.gifts, giver, bat) < most_from(dawn.night, giver, bat)

  claim any other: Bat { other != bat and feeds(dawn, giver, other) }

  passed_is_one_gift(dawn, giver, bat)
  limit = dawn.night.bonds.between(giver, bat).generosity()
  prove sharing.are_together(dawn.seating.huddles(dawn.night.away), giver, bat)
  prove dawn.roost.bellies[bat.index()] < daily_need
  prove limit > 0 and not dawn.gifts.has(Gift { giver, taker: bat, portions: limit })

  // So the giver has run out. She came home full, and at most one portion went to this bat.
  prove dawn.roost.bellies[giver.index()] <= daily_need
  prove received(dawn.gifts, giver) >= 0
  prove if every gift in dawn.gifts { gift.giver != giver or gift.taker == bat } {
    given(dawn.gifts, giver) == passed(dawn.gifts, giver, bat)
  }
}

spec fn in_reach_from(night: Night, seating: Seating, giver: Bat, bat: Bat) -> Int {
  if seating.can_reach(giver, bat) { most_from(night, giver, bat) } else { 0 }
}

// She has no rival within reach, and has either all of her givers or enough of them.
spec fn suits(seating: Seating, night: Night, bat: Bat) -> Bool {
  has_no_rival = every other: Bat {
    if other != bat and night.shortfall(other) > 0 { not seating.can_reach(other, bat) }
  }

  has_no_rival
    and Bat.all.sum(giver => in_reach_from(night, seating, giver, bat))
      >= min(daily_need, Bat.all.sum(giver => most_from(night, giver, bat)))
}

proof fn what_suits_her_is_best(dawn: Dawn, bat: Bat) {
  require suits(dawn.seating, dawn.night, bat)

  claim short_at(dawn, bat) == beyond_help(dawn.night, bat)

  no_dawn_does_better(dawn, bat)
  if not dawn.roost.in_care.has(bat) { return }
  what_she_lacks(dawn, bat)
  prove every giver: Bat {
    in_reach_from(dawn.night, dawn.seating, giver, bat) <= passed(dawn.gifts, giver, bat)
  } by {
    passed_is_one_gift(dawn, giver, bat)
    if passed(dawn.gifts, giver, bat) < in_reach_from(dawn.night, dawn.seating, giver, bat) {
      only_another_comes_first(dawn, giver, bat)
    }
  }

  sum_le(
    Bat.all,
    giver => in_reach_from(dawn.night, dawn.seating, giver, bat),
    giver => passed(dawn.gifts, giver, bat),
  )
}

// These three have the last perch, and the other two perches are together.
spec fn set_apart(first: Bat, second: Bat, third: Bat) -> Seating {
  var seating = Seating()
  seating.swap(first, seating.places[6])
  seating.swap(second, seating.places[7])
  seating.swap(third, seating.places[8])
  seating.set_gap(0, true)
  seating
}

proof fn three_can_be_set_apart(bat: Bat, first: Bat, second: Bat, third: Bat) {
  require [bat, first, second, third].all_distinct(it => it)

  claim every other: Bat {
    set_apart(first, second, third).can_reach(other, bat)
      == (other != first and other != second and other != third)
  }
}

// Her rivals are the first to be set apart, and her givers the last.
spec fn in_the_way(night: Night, bat: Bat, other: Bat, apart: [Bat]) -> Int {
  if other == bat or apart.has(other) { return 0 }
  if most_from(night, other, bat) > 0 { 1 } else if night.shortfall(other) == 0 { 2 } else { 3 }
}

proof fn some_seating_does_as_well(night: Night, bat: Bat) {
  require night.has_few_hungry()

  claim any seating: Seating { leaves_short(seating, night, bat, beyond_help(night, bat)) }

  if night.shortfall(bat) == 0 {
    prove leaves_short(Seating(), night, bat, beyond_help(night, bat))
    return
  }

  first = Bat.all.max_by(it => in_the_way(night, bat, it, [])) else return
  second = Bat.all.max_by(it => in_the_way(night, bat, it, [first])) else return
  third = Bat.all.max_by(it => in_the_way(night, bat, it, [first, second])) else return
  (apart, seating) = ([first, second, third], set_apart(first, second, third))
  three_can_be_set_apart(bat, first, second, third)
  prove every other: Bat {
    if other != bat and night.shortfall(other) > 0 { apart.has(other) }
  } by {
    if not apart.has(other) and other != bat and night.shortfall(other) > 0 {
      // She'd be a fifth hungry bat.
      prove every it in apart { night.shortfall(it) > 0 }
      prove Bat.all.count(it => it == bat or it == other or apart.has(it)) == 5
    }
  }

  // If a giver had to be set apart, five are left, and they're enough.
  prove Bat.all.sum(giver => if apart.has(giver) { 0 } else { most_from(night, giver, bat) })
    >= min(daily_need, Bat.all.sum(giver => most_from(night, giver, bat)))
  sum_same(
    Bat.all,
    giver => in_reach_from(night, seating, giver, bat),
    giver => if apart.has(giver) { 0 } else { most_from(night, giver, bat) },
  )
  if night.until_dawn(seating) returns dawn { what_suits_her_is_best(dawn, bat) }
}
