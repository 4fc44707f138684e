// The keeper's moves in the roost, and the fewest of them that lead to each seating.
import ./bats { Bat, bat_count }
import ./perches { Gap, Perch, Seating, perch_count }

pub type Move = swap(Bat, Bat) | set_gap(gap: Gap, is_closed: Bool)

pub fn Move.swaps(self, bat: Bat) -> Bool {
  self is :swap(one, other) and (bat == one or bat == other)
}

pub fn after_move(take seating: Seating, move: Move) -> Seating {
  match move {
    :swap(bat, other) => seating.swap(bat, other)
    :set_gap(gap, is_closed) => seating.set_gap(gap, is_closed)
  }

  seating
}

pub fn after_moves(take seating: Seating, moves: [Move]) -> Seating {
  claim arrangement_of(result) == end_of(arrangement_of(old seating), moves)

  for move in moves {
    proof only_perches_matter(seating, move)
    seating = after_move(seating, move)
  }

  seating
}

// A seating without the order along each perch, which makes no difference to a dawn.
pub data Arrangement { perches: [Perch; bat_count], is_closed: [Bool; 2] }

pub fn arrangement_of(seating: Seating) -> Arrangement {
  claim result.is_closed == seating.is_closed
  claim every bat: Bat { result.perches[bat.index()] == seating.perch_of(bat) }

  var perches: [Perch; bat_count] = [0; bat_count]
  for bat in Bat.all { perches[bat.index()] = seating.perch_of(bat) }
  Arrangement { perches, is_closed: seating.is_closed }
}

fn rearranged(take arrangement: Arrangement, move: Move) -> Arrangement {
  match move {
    :swap(bat, other) => arrangement.perches.swap(bat.index(), other.index())
    :set_gap(gap, is_closed) => arrangement.is_closed[gap] = is_closed
  }

  arrangement
}

// A set of numbers is about three times as quick as a set of records.
fn code(arrangement: Arrangement) -> Int {
  var digits = 2 * Int(arrangement.is_closed[0]) + Int(arrangement.is_closed[1])
  for perch in arrangement.perches { digits = perch_count * digits + perch }
  digits
}

// In the order that settles ties.
fn all_moves() -> List<Move> {
  claim every bat: Bat {
    every other: Bat {
      if bat.index() < other.index() { result.has(:swap(bat, other)) }
    }
  }

  claim every gap: Gap {
    result.has(:set_gap(gap, false)) and result.has(:set_gap(gap, true))
  }

  swaps = bats.pairs(Bat.all).map(((bat, other)) => Move.swap(bat, other))
  swaps + [:set_gap(0, false), :set_gap(0, true), :set_gap(1, false), :set_gap(1, true)]
}

pub data Route { moves: List<Move>, end: Arrangement }

// A shortest route to each arrangement. They're in order of length, and then of their moves.
pub fn shortest_routes(start: Seating) -> List<Route> {
  claim every route in result { route.end == end_of(arrangement_of(start), route.moves) }

  // Wherever any moves lead, one of these routes leads there in as few.
  claim every moves: List<Move> {
    reaches(result, end_of(arrangement_of(start), moves), moves.size)
  } by {
    no_way_is_shorter(result, arrangement_of(start), moves)
  }

  claim every seating: Seating { result.any(route => route.end == arrangement_of(seating)) } by {
    no_seating_is_missed(result, start, seating, 0)
  }

  (choices, first) = (all_moves(), arrangement_of(start))
  var routes: List<Route> = [Route { moves: [], end: first }]
  var reached = Set.of([code(first)]), at = 0

  // The search is breadth first. Every move has been tried from each route that comes before `at`.
  while at < routes.size {
    invariant 0 <= at <= routes.size and reaches(routes, first, 0)
    invariant every it in routes { it.end == end_of(first, it.moves) }
    invariant every number: Int {
      reached.has(number) == routes.any(it => code(it.end) == number)
    }

    invariant is_level(routes, at)
    invariant every done in routes[..at] {
      every move in choices {
        reaches(routes, rearranged(done.end, move), done.moves.size + 1)
      }
    }

    route = routes[at]
    for tried, move in choices {
      invariant at < routes.size and routes[at] == route and reaches(routes, first, 0)
      invariant every it in routes { it.end == end_of(first, it.moves) }
      invariant every number: Int {
        reached.has(number) == routes.any(it => code(it.end) == number)
      }

      invariant is_level(routes, at)
      invariant every done in routes[..at] {
        every it in choices {
          reaches(routes, rearranged(done.end, it), done.moves.size + 1)
        }
      }

      invariant every it in choices[..tried] {
        reaches(routes, rearranged(route.end, it), route.moves.size + 1)
      }

      end = rearranged(route.end, move)
      prove every it in routes {
        if code(it.end) == code(end) { it.end == end }
      } by {
        codes_differ(it.end, end)
      }

      if reached.add(code(end)) { routes.push(Route { moves: route.moves + [move], end }) }
    }

    at += 1
  }

  prove every route in routes {
    every move: Move {
      reaches(routes, rearranged(route.end, move), route.moves.size + 1)
    }
  } by {
    no_other_move_adds_anything(route.end, move, choices)
  }

  routes
}

// The rest of this file is the proof, and never runs.

pub spec fn end_of(start: Arrangement, moves: [Move]) -> Arrangement {
  last = moves.last() else return start
  rearranged(end_of(start, moves[..moves.size - 1]), last)
}

spec fn reaches(routes: [Route], end: Arrangement, most: Int) -> Bool {
  any route in routes { route.end == end and route.moves.size <= most }
}

// The routes go by length, and none is more than a move longer than the one that's being extended.
spec fn is_level(routes: [Route], at: Int) -> Bool {
  every later in 0..routes.size {
    every earlier in 0..later {
      routes[earlier].moves.size <= routes[later].moves.size
        and (earlier < at or routes[later].moves.size <= routes[earlier].moves.size + 1)
    }
  }
}

proof fn only_perches_matter(seating: Seating, move: Move) {
  claim arrangement_of(after_move(seating, move)) == rearranged(arrangement_of(seating), move)

  moved = after_move(seating, move)
  if move is :swap(bat, other) {
    prove every it: Bat {
      moved.place_of(it)
        == seating.place_of(if it == bat { other } else if it == other { bat } else { it })
    }
  }

  prove every at, bat in Bat.all {
    bat.index() == at
      and arrangement_of(moved).perches[at] == rearranged(arrangement_of(seating), move).perches[at]
  }
}

proof fn codes_differ(one: Arrangement, two: Arrangement) {
  claim if code(one) == code(two) { one == two }
}

// One more move from the end of any route leads to the end of another, at most a move longer.
spec fn is_closed_under_moves(routes: [Route]) -> Bool {
  every route in routes {
    every move: Move {
      reaches(routes, rearranged(route.end, move), route.moves.size + 1)
    }
  }
}

proof fn no_other_move_adds_anything(end: Arrangement, move: Move, choices: [Move]) {
  require choices == all_moves()

  claim rearranged(end, move) == end
    or any choice in choices { rearranged(end, choice) == rearranged(end, move) }

  if move is :swap(bat, other) {
    // The two may be named in either order, and swapping a bat with herself does nothing.
    prove rearranged(end, :swap(bat, other)) == rearranged(end, :swap(other, bat))
    prove rearranged(end, :swap(bat, bat)) == end
    prove bat == other or choices.has(:swap(bat, other)) or choices.has(:swap(other, bat))
  }
}

proof fn no_way_is_shorter(routes: [Route], start: Arrangement, moves: [Move]) {
  require is_closed_under_moves(routes) and reaches(routes, start, 0)

  claim reaches(routes, end_of(start, moves), moves.size)

  if moves.size > 0 { no_way_is_shorter(routes, start, moves[..moves.size - 1]) }
}

// Any seating can be reached by putting each place right in turn, and then each gap.
proof fn no_seating_is_missed(routes: [Route], seating: Seating, goal: Seating, placed: Int) {
  require is_closed_under_moves(routes) and 0 <= placed <= bat_count
  require routes.any(route => route.end == arrangement_of(seating))
  require every place in 0..placed { seating.places[place] == goal.places[place] }

  claim routes.any(route => route.end == arrangement_of(goal))

  if placed < bat_count {
    move = Move.swap(seating.places[placed], goal.places[placed])
    only_perches_matter(seating, move)
    prove every place in 0..=placed {
      goal.place_of(goal.places[place]) == place
        and seating.place_of(seating.places[place]) == place
    }

    no_seating_is_missed(routes, after_move(seating, move), goal, placed + 1)
  } else {
    (first, last) = (Move.set_gap(0, goal.is_closed[0]), Move.set_gap(1, goal.is_closed[1]))
    only_perches_matter(seating, first)
    only_perches_matter(after_move(seating, first), last)
    prove after_move(after_move(seating, first), last) == goal
  }
}
