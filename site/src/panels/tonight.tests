import random
import test_tabs { css, open_tab }
import ../helpers { put_save }
import ../rules/hunts { season_length }
import ../rules/perches { Seating }
import ../rules/roost { Dawn }
import ../rules/samples { every_seating }
import ../rules/season { Season }

with test_tabs

// What a bat's case should say, with every seating's dawn to go by.
fn expected_hints(dawn: Dawn, bat: Bat, every_dawn: [Dawn]) -> List<Text> {
  if dawn.roost.bellies[Int(bat)] >= 3 { return [] }
  (near, far) = (helpers_of(dawn, bat, true), helpers_of(dawn, bat, false))
  var lines = List<Text>()
  if not far.is_empty() { lines.push("{names(far)} would share, but can't reach her.") }
  for giver in near {
    hers = dawn.gifts.filter(gift => gift.giver == giver)
    others = hers.map(gift => gift.taker).filter(taker => taker != bat)
    if sharing.received(hers, bat) < dawn.night.bonds.between(giver, bat).generosity() {
      lines.push("{giver.label} feeds {names(others.sorted_by(it => Text(it.label)))} first.")
    }
  }

  fullest = every_dawn.map(other => other.roost.bellies[Int(bat)]).max() else panic("no seatings")
  if fullest < 3 {
    lines.push("No seating is enough: she needs at least {3 - fullest} more from you.")
  }

  lines
}

fn helpers_of(dawn: Dawn, bat: Bat, is_in_reach: Bool) -> List<Bat> {
  Bat.all.filter(other => {
    dawn.night.bellies[Int(other)] > 3
      and not dawn.night.away.has(other)
      and dawn.night.bonds.between(other, bat).generosity() > 0
      and has_no_gap_between(dawn.seating, bat, other) == is_in_reach
  })
}

fn has_no_gap_between(seating: Seating, bat: Bat, other: Bat) -> Bool {
  (here, there) = (seating.perch_of(bat), seating.perch_of(other))
  seating.is_closed[min(here, there)..max(here, there)].all(is_closed => is_closed)
}

test "a bat in danger has a hint, and is said to need the feed just when no seating would do" {
  set_time_limit(300s)
  seed = each(1..=6)
  seatings = every_seating()
  tab = open_tab("/")
  var rng = random.new(seed), played = Season(seed)
  for _ in 0..season_length {
    for bat in Bat.all { played.swap(bat, Bat.all[rng.below(9)]) }
    for gap in 0..2 { played.set_gap(gap, rng.below(2) == 0) }
    played.hand_feed(Bat.all[rng.below(9)])
    put_save(tab, played)

    dawn = played.latest_dawn()
    every_dawn = seatings.map(seating => dawn.night.until_dawn(seating))
    for bat in dawn.night.missed {
      shown = tab.texts(css("[data-case={bat.name}] .hint:not(.chance)"))
      expect shown == expected_hints(dawn, bat, every_dawn)
      expect shown.is_empty() == not dawn.roost.in_care.has(bat)
    }

    played.wait_for_dawn()
    played.leave_dawn()
  }
}
