// What lasts only until the next move, such as a piece of advice or a notice.

var moves_so_far = 0

// A move is one that the keeper makes in this tab, even if it changes nothing or is dropped, or any
// change that this tab takes from another. Following a link in this tab isn't one.
pub fn note_move() { @moves_so_far += 1 }

// To end one early, give its var a new one. A method that edited it in place would slow down every
// rule that works on what it holds, as test/quick_rules.py explains.
pub type UntilNextMove<T> { held: T?, moves_before: Int }

pub fn until_next_move<T>(take held: T?) -> UntilNextMove<T> {
  UntilNextMove { held, moves_before: @moves_so_far }
}

// It's none once there has been a move.
pub fn UntilNextMove.value<T: Copy>(self) -> T? {
  if @moves_before == fleeting.moves_so_far { @held } else { none }
}
