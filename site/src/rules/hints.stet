// Why a bat is heading for care, and whether another seating could save her.
import ./bats { Bat }
import ./reading { feeds, has_food_to_spare, out_of_reach }
import ./roost { Dawn, Night }
import ./sharing

pub type Hint =
  | out_of_reach(givers: List<Bat>)
  | feeds_first(giver: Bat, takers: List<Bat>)
  | needs_feed(portions: Int)

pub fn for_bat(dawn: Dawn, bat: Bat) -> List<Hint> {
  if not dawn.roost.in_care.has(bat) { return [] }
  var hints = List<Hint>()
  willing = out_of_reach(dawn, bat)
  if not willing.is_empty() { hints.push(:out_of_reach(willing)) }
  for giver in giving_less(dawn, bat) {
    hints.push(:feeds_first(giver, others_fed(dawn, giver, bat)))
  }

  least = least_shortfall(dawn.night, bat)
  if least > 0 { hints.push(:needs_feed(least)) }
  hints
}

// Those within her reach who came home with food to spare, but give her less than their bond
// allows.
fn giving_less(dawn: Dawn, bat: Bat) -> List<Bat> {
  huddles = dawn.seating.huddles(dawn.night.away)
  Bat.all.filter(giver => {
    sharing.are_together(huddles, giver, bat)
      and passed(dawn.gifts, giver, bat) < most_from(dawn.night, giver, bat)
  })
}

fn others_fed(dawn: Dawn, giver: Bat, bat: Bat) -> List<Bat> {
  Bat.all.filter(other => other != bat and feeds(dawn, giver, other))
}

fn passed(gifts: [sharing.Gift], giver: Bat, taker: Bat) -> Int {
  gifts.sum(gift => if gift.pair() == (giver, taker) { gift.portions } else { 0 })
}

// What the giver would give her if nobody else asked.
fn most_from(night: Night, giver: Bat, bat: Bat) -> Int {
  if has_food_to_spare(night, giver) { night.bonds.between(giver, bat).generosity() } else { 0 }
}

// The least that any seating leaves her short by. There's no need to search, since at most three
// others are hungry. They can have one perch, which leaves her the other two and their givers.
fn least_shortfall(night: Night, bat: Bat) -> Int {
  max(night.shortfall(bat) - Bat.all.sum(giver => most_from(night, giver, bat)), 0)
}
