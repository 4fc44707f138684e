// Phrases that several parts of the page use.
import ./rules/bats { Bat }
import ./rules/perches { Gap }

// As in "Alba, Eco and Isla".
pub fn names(bats: [Bat]) -> Text {
  last = bats.last() else return "nobody"
  if bats.size == 1 { return last.label }
  "{bats[..bats.size - 1].map(bat => Text(bat.label)).join(", ")} and {last.label}"
}

// The names, and then whichever verb agrees with them.
pub fn names_then(bats: [Bat], one: Str, several: Str) -> Text {
  "{names(bats)} {if bats.size == 1 { one } else { several }}"
}

pub fn portions(count: Int) -> Text { count.with_noun("portion", "portions") }

// The move that leaves this gap closed, or open.
pub fn gap_move(gap: Gap, is_closed: Bool) -> Text {
  pair = if gap == 0 { "the first two perches" } else { "the last two perches" }
  if is_closed { "Push {pair} together" } else { "Pull {pair} apart" }
}

expect names_then([:eco], "is", "are") == "Eco is"
expect names_then([:alba, :eco, :isla], "is", "are") == "Alba, Eco and Isla are"
