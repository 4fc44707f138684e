// The link to a season, and what following it does to the one that's being played.
import ./season { Season, Seed, last_seed }

// The page's address loses any query or fragment, so that the link holds nothing but the number.
pub fn to_season(address: Str, seed: Seed) -> Text {
  claim result.cut('?').1 == some("season={seed}") and not result.cut('?').0.has('#')

  (before_fragment, _) = address.cut('#')
  (page, _) = before_fragment.cut('?')
  "{page}?season={seed}"
}

pub fn read_seed(text: Str) -> Seed? {
  claim if result is some(seed) {
    text.bytes.all(byte => byte.is_digit()) and value_of_digits(text.bytes, 10) == seed
  }

  claim if text.bytes.all(byte => byte.is_digit())
      and 1 <= value_of_digits(text.bytes, 10) <= last_seed {
    result is not none
  }

  Seed.of(try text.parse_digits(10))
}

// Without a yes, a link takes the place only of a season that's just as it began.
pub fn follow(edit played: Season, seed: Seed) {
  claim played == if old played == Season(old played.seed) { Season(seed) } else { old played }

  // No dawn, seating or hand feeding is ever lost to it.
  claim played.past == old played.past
    and played.tonight == old played.tonight
    and played.stage == old played.stage

  if played == Season(played.seed) { played = Season(seed) }
}

// The number that's written in a link is read back as it was.
pub proof fn a_number_reads_back(seed: Seed) { claim read_seed("{seed}") == some(seed) }

spec fn after_following(played: Season, seed: Seed) -> Season {
  var after = played
  follow(edit after, seed)
  after
}

// Both keepers start from the very same season, whose luck comes of its number alone (see
// `replay`).
pub proof fn a_link_is_as_good_as_playing_on(finished: Season, untouched: Seed) {
  claim after_following(Season(untouched), finished.next().seed) == finished.next()
}
