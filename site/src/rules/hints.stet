// Why a bat is heading for care, whether another seating could save her, and who could repay her.
import ./bats { Bat }
import ./perches { Seating, perch_count, perch_size }
import ./prospects { least_shortfall, most_from, passed }
import ./reading { feeds, has_food_to_spare, meaning }
import ./roost { Dawn, Night }
import ./sharing { are_together }

pub type Hint =
  | out_of_reach(givers: List<Bat>)
  | feeds_first(giver: Bat, takers: List<Bat>)
  | needs_feed(portions: Int)

pub fn for_bat(dawn: Dawn, bat: Bat) -> List<Hint> {
  // No bat goes into care without a word of why, and no other bat has these hints.
  claim result.is_empty() == not dawn.roost.in_care.has(bat)

  // The keeper is asked for feed just when no seating would do.
  claim if result.any(hint => hint is :needs_feed(_)) {
    every seating: Seating {
      if dawn.night.until_dawn(seating) returns other { other.roost.in_care.has(bat) }
    }
  } else if dawn.night.has_few_hungry() {
    any seating: Seating {
      if dawn.night.until_dawn(seating) returns other { not other.roost.in_care.has(bat) }
    }
  }

  claim every hint in result {
    match hint {
      :out_of_reach(givers) => not givers.is_empty() and givers == out_of_reach(dawn, bat)
      :feeds_first(giver, takers) => giving_less(dawn, bat).has(giver)
        and not takers.is_empty()
        and takers == others_fed(dawn, giver, bat)
      :needs_feed(portions) => portions == least_shortfall(dawn.night, bat)
    }
  }

  least = least_shortfall(dawn.night, bat)
  proof prospects.no_dawn_does_better(dawn, bat)
  if not dawn.roost.in_care.has(bat) { return [] }
  (willing, less) = (out_of_reach(dawn, bat), giving_less(dawn, bat))
  prove every giver in less { not others_fed(dawn, giver, bat).is_empty() } by {
    prospects.only_another_comes_first(dawn, giver, bat)
  }

  prove every giver: Bat {
    willing.has(giver)
      or less.has(giver)
      or passed(dawn.gifts, giver, bat) == most_from(dawn.night, giver, bat)
  } by {
    prospects.passed_is_one_gift(dawn, giver, bat)
  }

  var hints = List<Hint>()
  if not willing.is_empty() { hints.push(:out_of_reach(willing)) }
  hints.extend(less.map(giver => Hint.feeds_first(giver, others_fed(dawn, giver, bat))))
  if least > 0 { hints.push(:needs_feed(least)) }
  hints
}

// Those who have food and would give her some, if they hung closer.
fn out_of_reach(dawn: Dawn, bat: Bat) -> List<Bat> {
  claim if not dawn.night.away.has(bat) {
    every other: Bat {
      result.has(other)
        == (not dawn.seating.can_reach(other, bat)
          and not dawn.night.away.has(other)
          and dawn.night.bellies[other.index()] > sharing.daily_need
          and dawn.night.bonds.between(other, bat).generosity() > 0)
    }
  }

  huddles = dawn.seating.huddles(dawn.night.away)
  Bat.all.filter(other => {
    has_food_to_spare(dawn.night, other)
      and not are_together(huddles, bat, other)
      and dawn.night.bonds.between(other, bat).generosity() > 0
  })
}

// Those within her reach who came home with food to spare, but give her less than their bond
// allows.
fn giving_less(dawn: Dawn, bat: Bat) -> List<Bat> {
  claim if not dawn.night.away.has(bat) {
    every giver: Bat {
      result.has(giver)
        == (dawn.seating.can_reach(giver, bat)
          and passed(dawn.gifts, giver, bat) < most_from(dawn.night, giver, bat))
    }
  }

  huddles = dawn.seating.huddles(dawn.night.away)
  Bat.all.filter(giver => {
    are_together(huddles, giver, bat)
      and passed(dawn.gifts, giver, bat) < most_from(dawn.night, giver, bat)
  })
}

fn others_fed(dawn: Dawn, giver: Bat, bat: Bat) -> List<Bat> {
  claim every other: Bat {
    result.has(other)
      == (other != bat and any gift in dawn.gifts { gift.giver == giver and gift.taker == other })
  }

  Bat.all.filter(other => other != bat and feeds(dawn, giver, other))
}

// Those who'd become her friends by feeding her tonight, but won't as things are.
pub fn missed_chances(dawn: Dawn, bat: Bat) -> List<Bat> {
  // The keeper is never sent looking for a seating that doesn't exist.
  claim every debtor in result {
    dawn.night.bonds.between(debtor, bat).owes()
      and not feeds(dawn, debtor, bat)
      and any seating: Seating { feeds(dawn.night.until_dawn(seating), debtor, bat) }
  }

  Bat.all.filter(other => {
    meaning(dawn.night.bonds.between(other, bat)) == :new_friendship
      and not feeds(dawn, other, bat)
      and could_feed(dawn.night, other, bat)
  })
}

// Whether she'd feed the taker in some seating. All that matters is who's within their reach, so
// this tries each huddle that one, two or three perches could hold. A larger one can work where no
// single perch does, since the others in it may see to each other.
fn could_feed(night: Night, giver: Bat, taker: Bat) -> Bool {
  claim if result {
    any seating: Seating { feeds(night.until_dawn(seating), giver, taker) }
  }

  for perches in 1..=perch_count {
    for huddle in bats.selections(perches * perch_size) {
      if not huddle.has(giver) or not huddle.has(taker) { continue }
      var seating = Seating()
      for place, bat in huddle { seating.swap(bat, seating.places[place]) }
      for gap in 0..perches - 1 { seating.set_gap(gap, true) }
      if feeds(night.until_dawn(seating), giver, taker) { return true }
    }
  }

  false
}
