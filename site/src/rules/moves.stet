// The keeper's moves in the roost, and the fewest of them that lead to each seating.
import ./bats { Bat, bat_count }
import ./perches { Gap, Perch, Seating, perch_count }

pub type Move = swap(Bat, Bat) | set_gap(gap: Gap, is_closed: Bool)

pub fn Move.swaps(self, bat: Bat) -> Bool {
  self is :swap(one, other) and (bat == one or bat == other)
}

pub fn after_move(take seating: Seating, move: Move) -> Seating {
  match move {
    :swap(bat, other) => seating.swap(bat, other)
    :set_gap(gap, is_closed) => seating.set_gap(gap, is_closed)
  }

  seating
}

pub fn after_moves(take seating: Seating, moves: [Move]) -> Seating {
  for move in moves { seating = after_move(seating, move) }
  seating
}

// A seating without the order along each perch, which makes no difference to a dawn.
pub data Arrangement { perches: [Perch; bat_count], is_closed: [Bool; 2] }

pub fn arrangement_of(seating: Seating) -> Arrangement {
  var perches: [Perch; bat_count] = [0; bat_count]
  for bat in Bat.all { perches[bat.index()] = seating.perch_of(bat) }
  Arrangement { perches, is_closed: seating.is_closed }
}

fn rearranged(take arrangement: Arrangement, move: Move) -> Arrangement {
  match move {
    :swap(bat, other) => arrangement.perches.swap(bat.index(), other.index())
    :set_gap(gap, is_closed) => arrangement.is_closed[gap] = is_closed
  }

  arrangement
}

// A set of numbers is about three times as quick as a set of records.
fn code(arrangement: Arrangement) -> Int {
  var digits = 2 * Int(arrangement.is_closed[0]) + Int(arrangement.is_closed[1])
  for perch in arrangement.perches { digits = perch_count * digits + perch }
  digits
}

// In the order that settles ties.
fn all_moves() -> List<Move> {
  swaps = bats.pairs(Bat.all).map(((bat, other)) => Move.swap(bat, other))
  swaps + [:set_gap(0, false), :set_gap(0, true), :set_gap(1, false), :set_gap(1, true)]
}

pub data Route { moves: List<Move>, end: Arrangement }

// A shortest route to each arrangement. They're in order of length, and then of their moves.
pub fn shortest_routes(start: Seating) -> List<Route> {
  choices = all_moves()
  var routes: List<Route> = [Route { moves: [], end: arrangement_of(start) }]
  var reached = Set.of([code(routes[0].end)]), at = 0
  while at < routes.size {
    route = routes[at]
    for move in choices {
      end = rearranged(route.end, move)
      if reached.add(code(end)) { routes.push(Route { moves: route.moves + [move], end }) }
    }

    at += 1
  }

  routes
}
