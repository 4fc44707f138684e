import ../helpers { after_nights, swap }

test "feed that's taken back before dawn is as good as new" {
  var season = Season(1)
  for _ in 0..3 { season.hand_feed(:bruma) }
  expect season.latest_dawn().roost.feed == 5
  season.take_back_feed(:bruma)
  expect season == Season(1)
}

test "a move that comes at the wrong stage changes nothing" {
  var season = Season(1)
  season.hand_feed(:bruma)
  season.wait_for_dawn()
  before = season
  season.wait_for_dawn()
  season.swap(:alba, :isla)
  season.set_gap(0, true)
  season.take_back_feed(:bruma)
  season.regroup(:alba, :well, 0)
  season.release()
  expect season == before
}

test "feed can't be taken back at dawn, even if a save has some planned" {
  choices = Choices { seating: Seating(), hand_fed: [:bruma] }
  saved = Season { seed: 1, past: [choices], tonight: choices, stage: :dawn }
  var season = json.decode<Season>(json.encode(saved))
  season.take_back_feed(:bruma)
  expect season == saved
}

test "an overfull site holds up the release" {
  var season = after_nights(1, 12)
  season.regroup(:isla, :fig, 0)
  season.release()
  expect season.stage is :choosing(_)
  season.regroup(:alba, :well, 0)
  season.release()
  expect season.stage is :released(_)
}

test "a save reads back, unless its stage is impossible" {
  expect json.try_decode<Season>(json.encode(after_nights(1, 12))) == after_nights(1, 12)
  expect json.try_decode<Season>(json.encode(Season(1)).replace(`:"night"`, `:"dawn"`)) is none
}

test "a save that asks for too much feed gets only what's needed" {
  greedy = Choices { seating: Seating(), hand_fed: [:alba, :bruma, :bruma, :bruma] }
  dawn = replay(1, [greedy])[0]
  expect dawn.night.hand_fed == [:bruma] and dawn.roost.feed == 5
}

type Move = swap(Bat, Bat) | set_gap(Gap, Bool) | feed(Bat) | take_back(Bat)

test "whatever the keeper does, the dawn is as it was foreseen, and the feed adds up" (
  seed: Seed,
  nights: List<List<Move>>,
) {
  var season = Season(seed), hand_fed = 0
  for moves in nights[..min(nights.size, season_length)] {
    for move in moves {
      match move {
        :swap(bat, other) => season.swap(bat, other)
        :set_gap(gap, is_closed) => season.set_gap(gap, is_closed)
        :feed(bat) => season.hand_feed(bat)
        :take_back(bat) => season.take_back_feed(bat)
      }
    }

    foreseen = season.latest_dawn()
    hand_fed += season.tonight.hand_fed.size
    season.wait_for_dawn()
    expect season.latest_dawn() == foreseen
    expect foreseen.roost.feed + hand_fed == 6
    season.leave_dawn()
  }
}

test "a save can't lose a bat, copy one or overfill a site at the release" {
  var season = after_nights(1, 12)
  season.release()
  saved = json.encode(season)
  expect json.try_decode<Season>(saved) == season
  well = `],"well":["canela",`
  damaged = each(`],"well":[`, `],"well":["alba","canela",`, `,"canela"],"well":[`)
  expect json.try_decode<Season>(saved.replace(well, damaged)) is none
}
