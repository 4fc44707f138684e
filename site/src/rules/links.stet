// The link to a season, and what following it does to the one that's being played.
import ./season { Season, Seed, last_seed }

// The page's address loses any query or fragment, so that the link holds nothing but the number.
pub fn to_season(address: Str, seed: Seed) -> Text {
  claim result.cut('?').1 == some("season={seed}") and not result.cut('?').0.has('#')

  (before_fragment, _) = address.cut('#')
  (page, _) = before_fragment.cut('?')
  "{page}?season={seed}"
}

pub fn read_seed(text: Str) -> Seed? {
  claim if result is some(seed) {
    text.bytes.all(byte => byte.is_digit()) and value_of_digits(text.bytes, 10) == seed
  }

  claim if text.bytes.all(byte => byte.is_digit())
      and 1 <= value_of_digits(text.bytes, 10) <= last_seed {
    result is not none
  }

  Seed.of(try text.parse_digits(10))
}

// Without a yes, a link takes the place only of a season that's just as it began.
pub fn follow(edit played: Season, seed: Seed) {
  claim played == if old played == Season(old played.seed) { Season(seed) } else { old played }

  // No dawn, seating or hand feeding is ever lost to it.
  claim played.past == old played.past
    and played.tonight == old played.tonight
    and played.stage == old played.stage

  if played == Season(played.seed) { played = Season(seed) }
}
