import random
import test_tabs { BrowserTab, css, open_tab }
import ../helpers { after_nights, open_saved, pass_night, put_save, swap }
import ../rules/hunts { season_length }
import ../rules/keeper
import ../rules/perches { Seating }
import ../rules/roost { Dawn }
import ../rules/samples { every_seating }
import ../rules/season { Season }

with test_tabs

fn case_of(tab: BrowserTab, bat: Bat) -> List<Text> {
  tab.texts(css("[data-case={bat.name}] :is(h3, p, li)"))
}

fn hints_for(tab: BrowserTab, bat: Bat) -> List<Text> {
  tab.texts(css("[data-case={bat.name}] .hint"))
}

test "each case says what will happen, and follows the keeper's moves" {
  tab = open_tab("/")
  expect case_of(tab, :bruma)
    == ["Bruma needs 1", "1 short: she'd go into care", "Alba would share, but can't reach her."]
  expect case_of(tab, :dulce) == ["Dulce needs 1", "She'll reach tomorrow", "1 from Canela family"]
  tab.click("Push the first two perches together")
  expect case_of(tab, :bruma) == ["Bruma needs 1", "She'll reach tomorrow", "1 from Alba family"]
}

test "hand feeding replaces a gift, and can be taken back" {
  tab = open_tab("/")
  tab.click("Hand feed Dulce")
  expect case_of(tab, :dulce)[2..] == ["1 from you, which earns no trust"]
  expect tab.is_disabled("Hand feed Dulce") and tab.count(css("[data-bat=dulce] .full")) == 3
  tab.click("Take back from Dulce")
  expect case_of(tab, :dulce)[2..] == ["1 from Canela family"]
}

test "a bat who's in care isn't suggested as a helper" {
  tab = open_tab("/")

  // On the second night, Haba is parted from Fresa and goes into care.
  pass_night(tab)
  swap(tab, :haba, :isla)
  pass_night(tab)

  // Haba and Isla have both groomed Fresa, but only Isla is there to ask.
  swap(tab, :isla, :canela)
  expect tab.texts(css("[data-case=fresa] .hint"))
    == ["Eco and Isla would share, but can't reach her."]
}

test "a case doesn't deny help from another perch while that help is coming" {
  tab = open_tab("/")
  for _ in 0..6 { pass_night(tab) }
  swap(tab, :haba, :greta)
  tab.click("Push the first two perches together")
  expect case_of(tab, :fresa) == [
    "Fresa needs 3",
    "1 short: she'd go into care",
    "2 from Haba friends",
    "No seating is enough: she needs at least 1 more from you.",
  ]
}

test "a case says when a helper feeds someone else first, and when only the keeper can help" {
  tab = open_saved(after_nights(1, 5))
  expect hints_for(tab, :isla) == ["Canela feeds Dulce first."]
  expect hints_for(tab, :dulce) == ["No seating is enough: she needs at least 1 more from you."]
  tab.click("Hand feed Dulce")
  expect case_of(tab, :dulce)[1] == "She'll reach tomorrow" and hints_for(tab, :dulce).is_empty()
  expect hints_for(tab, :isla) == ["Canela feeds Dulce first."]
  tab.click("Hand feed Dulce")
  expect tab.texts(css("[data-case=isla] .sources span:first-child")) == ["1 from Canela"]
}

test "a helper who's out of reach isn't offered as though she'd be enough" {
  tab = open_saved(after_nights(9, 10))
  one_more = "No seating is enough: she needs at least 1 more from you."
  expect case_of(tab, :fresa)[1] == "3 short: she'd go into care"
  expect hints_for(tab, :fresa) == ["Eco would share, but can't reach her.", one_more]
  expect hints_for(tab, :bruma) == ["No seating is enough: she needs at least 3 more from you."]
  for pair in ["first", "last"] { tab.click("Push the {pair} two perches together") }
  expect hints_for(tab, :fresa) == ["Eco feeds Alba first.", one_more]
  tab.click("Hand feed Fresa")
  expect case_of(tab, :fresa)[1] == "2 short: she'd go into care"
  expect hints_for(tab, :fresa) == ["Eco feeds Alba first."]
}

test "a chance to repay is pointed out when it's being missed" {
  tab = open_tab("/")
  swap(tab, :bruma, :greta)
  for _ in 0..2 { pass_night(tab) }
  expect tab.count(css(".chance")) == 0
  swap(tab, :haba, :isla)
  expect tab.texts(css("[data-case=fresa] .chance"))
    == ["Haba owes her, and could repay it tonight."]

  // Fresa needs two, so the chance lasts until the keeper has given her both.
  tab.click("Hand feed Fresa")
  expect tab.count(css(".chance")) == 1
  tab.click("Hand feed Fresa")
  expect tab.count(css(".chance")) == 0
  tab.click("Take back from Fresa")
  expect tab.count(css(".chance")) == 1
}

test "a chance to repay is pointed out even if it takes two perches" {
  tab = open_saved(keeper.follow(1, """
    GAF+EHI-BDC/d IHF-ABD+CGE IEG+FAC+HBD HAD+CFB-EGI FED-CAI+HGB HCA+BIE+DFG HFI+BED+CGA
    BDA-GIF+CHE/bbe HBD+IEA-FGC BFH-CID-GAE FHA-DIB+CEG/hh
    """))
  expect tab.texts(css("[data-case=haba] .chance"))
    == ["Greta owes her, and could repay it tonight."]

  // Whoever shares a perch with the two would feed Haba first, or eat what Greta has to spare. With
  // six in reach, those others see to each other.
  swap(tab, :greta, :fresa)
  swap(tab, :canela, :isla)
  tab.click("Pull the last two perches apart")
  tab.click("Push the first two perches together")
  expect tab.texts(css("[data-case=haba] .sources li"))
    == ["1 from Greta repaid: new friends", "2 from you, which earns no trust"]
}

// What a bat's case should say, with every seating's dawn to go by.
fn expected_hints(dawn: Dawn, bat: Bat, every_dawn: [Dawn]) -> List<Text> {
  if dawn.roost.bellies[Int(bat)] >= 3 { return [] }
  (near, far) = (helpers_of(dawn, bat, true), helpers_of(dawn, bat, false))
  var lines = List<Text>()
  if not far.is_empty() { lines.push("{names(far)} would share, but can't reach her.") }
  for giver in near {
    hers = dawn.gifts.filter(gift => gift.giver == giver)
    others = hers.map(gift => gift.taker).filter(taker => taker != bat)
    if sharing.received(hers, bat) < dawn.night.bonds.between(giver, bat).generosity() {
      lines.push("{giver.label} feeds {names(others.sorted_by(it => Text(it.label)))} first.")
    }
  }

  fullest = every_dawn.map(other => other.roost.bellies[Int(bat)]).max() else panic("no seatings")
  if fullest < 3 {
    lines.push("No seating is enough: she needs at least {3 - fullest} more from you.")
  }

  lines
}

fn helpers_of(dawn: Dawn, bat: Bat, is_in_reach: Bool) -> List<Bat> {
  Bat.all.filter(other => {
    dawn.night.bellies[Int(other)] > 3
      and not dawn.night.away.has(other)
      and dawn.night.bonds.between(other, bat).generosity() > 0
      and has_no_gap_between(dawn.seating, bat, other) == is_in_reach
  })
}

fn has_no_gap_between(seating: Seating, bat: Bat, other: Bat) -> Bool {
  (here, there) = (seating.perch_of(bat), seating.perch_of(other))
  seating.is_closed[min(here, there)..max(here, there)].all(is_closed => is_closed)
}

test "a bat in danger has a hint, and is said to need the feed just when no seating would do" {
  set_time_limit(300s)
  seed = each(1..=6)
  seatings = every_seating()
  tab = open_tab("/")
  var rng = random.new(seed), played = Season(seed)
  for _ in 0..season_length {
    for bat in Bat.all { played.swap(bat, Bat.all[rng.below(9)]) }
    for gap in 0..2 { played.set_gap(gap, rng.below(2) == 0) }
    played.hand_feed(Bat.all[rng.below(9)])
    put_save(tab, played)

    dawn = played.latest_dawn()
    every_dawn = seatings.map(seating => dawn.night.until_dawn(seating))
    for bat in dawn.night.missed {
      shown = tab.texts(css("[data-case={bat.name}] .hint:not(.chance)"))
      expect shown == expected_hints(dawn, bat, every_dawn)
      expect shown.is_empty() == not dawn.roost.in_care.has(bat)
    }

    played.wait_for_dawn()
    played.leave_dawn()
  }
}
