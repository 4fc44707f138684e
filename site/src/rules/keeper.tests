// A computer keeper, which shows that the season can be won by care and not by standing still.
import ./bats { Bat }
import ./bonds { Bonds }
import ./perches { Seating }
import ./release
import ./sharing
import ./roost { Dawn, Night, Roost }
import ./season { Choices, Season, Seed }

// How near two bats are to a lasting bond.
fn closeness(bonds: Bonds, bat: Bat, other: Bat) -> Int {
  bond = bonds.between(bat, other)
  if bond.is_lasting() { return 20 }
  if bond.favors_done + bond.favors_had > 0 { return 9 }
  min(bond.days_groomed, 1)
}

// The keeper means to release these four together, and values only bonds within each group.
const small_group: List<Bat> = [:alba, :bruma, :eco, :fresa]

fn promise(dawn: Dawn) -> Int {
  mates =
    bats.pairs(Bat.all).filter(((bat, other)) => small_group.has(bat) == small_group.has(other))
  trust = mates.sum(((bat, other)) => closeness(dawn.roost.bonds, bat, other))
  trust - 20 * dawn.roost.bellies.sum(sharing.shortfall)
}

// Every seating that's one move away.
fn neighbors(seating: Seating) -> List<Seating> {
  var found = List<Seating>()
  for (bat, other) in bats.pairs(Bat.all) {
    var swapped = seating
    swapped.swap(bat, other)
    found.push(swapped)
  }

  for gap in 0..2 {
    var moved = seating
    moved.set_gap(gap, not seating.is_closed[gap])
    found.push(moved)
  }

  found
}

fn arrange(night: Night, take seating: Seating) -> Seating {
  loop {
    best = neighbors(seating).max_by(next => promise(night.until_dawn(next))) else return seating
    if promise(night.until_dawn(best)) <= promise(night.until_dawn(seating)) { return seating }
    seating = best
  }
}

// Plays all twelve nights, and feeds by hand only those who'd otherwise go into care.
pub fn play(seed: Seed, moves_bats: Bool) -> Season {
  var season = Season(seed)
  while season.stage is :night {
    if moves_bats {
      seating = arrange(season.latest_dawn().night, season.tonight.seating)
      for at, bat in seating.places { season.swap(bat, season.tonight.seating.places[at]) }
      for gap in 0..2 { season.set_gap(gap, seating.is_closed[gap]) }
    }

    for _ in 0..roost.feed_supply {
      season.hand_feed(season.latest_dawn().roost.in_care.first() else break)
    }

    season.wait_for_dawn()
    season.leave_dawn()
  }

  season
}

fn named(initial: u8) -> Bat {
  Bat.all.first_where(bat => bat.name[0] == initial) else panic("no bat has that initial")
}

// Plays a season from notes, and stops before the last one's dawn. A night such as "AGE-HBF+CDI/b"
// has the first gap open and the second closed, and one portion of feed for Bruma.
pub fn follow(seed: Seed, notes: Str) -> Season {
  var season = Season(seed)
  for at, note in notes.lower_ascii().words().list() {
    if at > 0 {
      season.wait_for_dawn()
      season.leave_dawn()
    }

    for place in 0..9 {
      season.swap(named(note[place + place / 3]), season.tonight.seating.places[place])
    }

    for gap in 0..2 { season.set_gap(gap, note[4 * gap + 3] == '+') }
    for fed in 12..note.size { season.hand_feed(named(note[fed])) }
  }

  season
}

// The bats who can be kept safe, the stays in care and the feed that's left.
fn outcome(played: Season) -> (Int, Int, Int) {
  dawns = season.replay(played.seed, played.past)
  last = played.latest_dawn().roost
  safe = release.best_groups(last.bonds).safe_bats(last.bonds)
  (safe.size, dawns.sum(dawn => dawn.roost.in_care.size), last.feed)
}

test "the first season can be won outright" { expect outcome(play(1, true)) == (9, 0, 4) }

test "a keeper who never moves a bat runs out of feed, and leaves some out" {
  seed = each(1..=5)
  (safe, stays_in_care, feed) = outcome(play(seed, false))
  expect safe < 9 and stays_in_care > 0 and feed == 0
}
