// Where each gift's stream runs, and where its badge hangs.
import ../rules/sharing { Gift }
import ../scene/layout { Point }

// Streams begin and end between the ears, which are this far below the feet.
const ears = 142.0

pub const badge_height = 22.0

// A gift, and where its two bats grip.
pub data Span { gift: Gift, from: Point, to: Point }

// The room for streams. They run level in lanes, between these two depths below the feet. To get
// to another perch, they climb between two bats, on the side that's toward the `middle`.
pub data Room { top: F64, bottom: F64, spacing: F64, middle: F64, badge_scale: F64 = 1.0 }

pub data Course { gift: Gift, badge: Point, corners: List<Point> }

// A badge hangs right under its giver, so it can't be taken for another's, however the streams
// cross. She has at most two.
pub fn courses(spans: [Span], room: Room) -> List<Course> {
  ordered = spans.sorted_by(span => span.from.distance_to(span.to))
  lanes = lanes_for(ordered)
  last_lane = lanes.max() else return []
  pitch = min(15.0, (room.bottom - room.top) / F64(max(last_lane, 1)))
  List.filled_by(ordered.size, at => {
    Span { gift, from, to } = ordered[at]
    depth = room.top + pitch * F64(lanes[at])
    start = from.plus(port(ordered, at, from), ears)
    end = to.plus(port(ordered, at, to), ears)
    var corners: List<Point> = [start, Point { x: start.x, y: from.y + depth }]
    if from.y != to.y {
      goes_right = if from.x == to.x { from.x < room.middle } else { from.x < to.x }
      aisle = from.x + room.spacing / (if goes_right { 2.0 } else { -2.0 })
      x = aisle + pitch * (F64(lanes[at]) - F64(last_lane) / 2.0)
      corners.extend([Point { x, y: from.y + depth }, Point { x, y: to.y + depth }])
    }

    corners.extend([Point { x: end.x, y: to.y + depth }, end])
    above = ordered[..at].count(other => other.from == from)
    badge = from.plus(0.0, ears + 7.0 + badge_height * room.badge_scale * F64(above))
    Course { gift, badge, corners }
  })
}

// Each stream hangs lower than every shorter one that it could meet, so no two run together.
fn lanes_for(spans: [Span]) -> List<Int> {
  var lanes = List<Int>()
  for at, span in spans {
    var lane = 0
    for earlier, other in spans[..at] {
      if could_meet(span, other) { lane = max(lane, lanes[earlier] + 1) }
    }

    lanes.push(lane)
  }

  lanes
}

fn could_meet(span: Span, other: Span) -> Bool {
  both_climb = span.from.y != span.to.y and other.from.y != other.to.y
  (both_climb or overlap(span.from.x, span.to.x, other.from.x, other.to.x))
    and overlap(span.from.y, span.to.y, other.from.y, other.to.y)
}

fn overlap(from: F64, to: F64, other_from: F64, other_to: F64) -> Bool {
  min(from, to) <= max(other_from, other_to) and min(other_from, other_to) <= max(from, to)
}

// Streams that share a bat meet her side by side. The shortest are outermost, so they don't cross.
fn port(spans: [Span], at: Int, grip: Point) -> F64 {
  var left = List<Int>(), right = List<Int>()
  for other, span in spans {
    if span.from != grip and span.to != grip { continue }
    if min(span.from.x, span.to.x) < grip.x { left.push(other) } else { right.insert(0, other) }
  }

  place = (left + right).find(at) else panic("the stream doesn't end at this bat")
  14.0 * (F64(place) - F64(left.size + right.size - 1) / 2.0)
}

// The course as an SVG path, with its corners rounded.
pub fn Course.path(self) -> Text {
  var path = "M {@corners[0].x} {@corners[0].y}"
  for at in 1..@corners.size - 1 {
    corner = @corners[at]
    (before, after) = (toward(corner, @corners[at - 1]), toward(corner, @corners[at + 1]))
    path.add(" L {before.x} {before.y} Q {corner.x} {corner.y} {after.x} {after.y}")
  }

  "{path} L {@end().x} {@end().y}"
}

pub fn Course.end(self) -> Point { @corners[@corners.size - 1] }

fn toward(corner: Point, other: Point) -> Point {
  share = 24.0 / max(corner.distance_to(other), 48.0)
  corner.plus(share * (other.x - corner.x), share * (other.y - corner.y))
}
