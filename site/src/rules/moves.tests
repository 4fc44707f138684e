import random
import ./samples { shuffled_seating }

// The fewest moves between two seatings, by counting. Two bats who each want the other's perch take
// one swap, and the rest go round in threes, which take two.
pub fn distance(from: Seating, to: Seating) -> Int {
  var going = [[0; 3]; 3]
  for bat in Bat.all { going[from.perch_of(bat)][to.perch_of(bat)] += 1 }
  trades =
    [(0, 1), (0, 2), (1, 2)].sum(((here, there)) => min(going[here][there], going[there][here]))
  rounds = (going[0][1] - going[1][0]).abs()
  trades + 2 * rounds + [0, 1].count(gap => from.is_closed[gap] != to.is_closed[gap])
}

test "each of the 6,720 arrangements has one route, which gets there and is as short as can be" {
  var rng = random.new(each(1..=3))
  start = shuffled_seating(edit rng)
  routes = shortest_routes(start)
  expect routes.size == 6720 and Set.of(routes.map(route => route.end)).size == 6720
  for route in routes {
    end = after_moves(start, route.moves)
    expect arrangement_of(end) == route.end and route.moves.size == distance(start, end)
  }
}

// Where a move comes in README.md's rule for ties.
pub fn rank(move: Move) -> Text {
  match move {
    :swap(bat, other) => "1 {bat.label} {other.label}"
    :set_gap(gap, _) => "2 {gap}"
  }
}

test "the routes go by length and then by the alphabet, and each has its swaps before its gaps" {
  routes = shortest_routes(Seating())
  expect routes == routes.sorted_by(route => (route.moves.size, route.moves.map(rank)))
  for route in routes {
    expect route.moves == route.moves.sorted_by(move => move is :set_gap(_, _))
    expect route.moves.all(move => move is not :swap(bat, other) or bat.label < other.label)
  }
}

test "of the ways to send three bats round the perches, the route is the first by the alphabet" {
  round = after_moves(Seating(), [:swap(:haba, :isla), :swap(:greta, :isla)])
  route = shortest_routes(Seating()).first_where(it => it.end == arrangement_of(round))
  expect route?.moves == [:swap(:greta, :haba), :swap(:haba, :isla)]
}
