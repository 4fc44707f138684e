// Where things are in the picture of the roost. The perches are side by side on a wide screen, and
// one above another on a narrow one.
import ../art/courses { Room }
import ../rules/bats { bat_count }
import ../rules/perches { Gap, Perch, Place, perch_size }

pub data Point { x: F64, y: F64 }

pub fn Point.plus(self, x: F64, y: F64) -> Point { Point { x: @x + x, y: @y + y } }

pub fn Point.distance_to(self, other: Point) -> F64 { (@x - other.x).hypot(@y - other.y) }

pub data Layout { is_narrow: Bool, is_closed: [Bool; 2] }

// The narrow picture is scaled to fit a phone, where its proportions have to leave all nine bats
// above "Wait for dawn".
pub fn Layout.width(self) -> F64 {
  if @is_narrow { 530.0 } else { 1000.0 }
}

pub fn Layout.height(self) -> F64 {
  if @is_narrow { 780.0 } else { 460.0 }
}

// How far apart two bats hang.
pub fn Layout.spacing(self) -> F64 {
  if @is_narrow { 140.0 } else { 92.0 }
}

pub fn Layout.perch_width(self) -> F64 { @spacing() * F64(perch_size) }

// The middle of a perch. Each closed gap draws the perches on both sides of it inward, though never
// so far that they touch, since bats groom only within their own three.
pub fn Layout.perch(self, perch: Perch) -> Point {
  pull = if @is_narrow { 3.0 } else { 15.0 }
  var shift = 0.0
  for gap, is_closed in @is_closed {
    if is_closed {
      shift += if perch <= gap { pull } else { -pull }
    }
  }

  if @is_narrow {
    return Point { x: 238.0, y: 86.0 + 244.0 * F64(perch) + shift }
  }

  Point { x: 168.0 + 332.0 * F64(perch) + shift, y: @hanging_height(perch) }
}

// A perch that's apart hangs at its own height, and those that are together hang level.
fn Layout.hanging_height(self, perch: Perch) -> F64 {
  match perch {
    0 if not @is_closed[0] => 126.0
    2 if not @is_closed[1] => 118.0
    else => 156.0
  }
}

// Where a bat's feet grip.
pub fn Layout.place(self, place: Place) -> Point {
  @perch(place / perch_size).plus(@spacing() * F64(place % perch_size - 1), 0.0)
}

// On a narrow screen, streams have only the strip above the next perch's names.
pub fn Layout.stream_room(self) -> Room {
  (spacing, middle) = (@spacing(), @perch(1).x)
  if @is_narrow {
    return Room { top: 168.0, bottom: 188.0, spacing, middle, badge_scale: 1.15 }
  }

  Room { top: 194.0, bottom: 296.0, spacing, middle }
}

// Where the button for a gap goes.
pub fn Layout.gap(self, gap: Gap) -> Point {
  (before, after) = (@perch(gap), @perch(gap + 1))
  if @is_narrow { return Point { x: 492.0, y: (before.y + after.y) / 2.0 } }
  Point { x: (before.x + after.x) / 2.0, y: 44.0 }
}
