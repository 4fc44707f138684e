// Dragging a bat to another place, or a perch toward its neighbor.
import page
import extra/sortable/dragging
import ../attention
import ../game
import ../playing
import ../rules/bats { Bat }
import ../rules/perches { Perch }
import ./frame
import ./layout { Point }

pub type Load = bat(Bat) | perch(Perch)

// A perch has to be pulled this far before it changes anything, and it follows no further than that
// again.
const least_pull = 16.0

pub var load: Load? = none
var pressed_at = Point { x: 0.0, y: 0.0 }

// The browser follows a drag with a click, which mustn't count as a press.
pub var has_dragged = false

// That click comes at once or not at all. A later one may be a screen reader's.
task forget_drag {
  run while @has_dragged

  await Window.wait_for(["pointerup", "pointercancel"])
  await sleep(300ms)
  @has_dragged = false
}

// How far the load has been carried, in the picture's units.
var offset = Point { x: 0.0, y: 0.0 }

pub live drag = dragging.drag<Load>(
  on.lift: lift(value),
  on.follow: follow(),
  on.drop: put_down(),
  on.cancel: let_go(),
)

// The bat who'd trade places with the one that's being carried.
pub live target: Bat? = if @load is some(:bat(bat)) { bat_under(bat) } else { none }

live pull = if frame.is_narrow { @offset.y } else { @offset.x }

pub fn begin(what: Load, event: PointerEvent) {
  @has_dragged = false
  if game.is_night and @drag.begin(what, event.handle) {
    @pressed_at = in_picture(event.client_x, event.client_y)
  }
}

pub fn bat_position(bat: Bat) -> Point {
  home = frame.home_of(bat)
  if @load == some(:bat(bat)) { return home.plus(@offset.x, @offset.y) }
  pulled(home, game.dawn.seating.perch_of(bat))
}

pub fn perch_position(perch: Perch) -> Point { pulled(frame.shape.perch(perch), perch) }

fn pulled(point: Point, perch: Perch) -> Point {
  if @load != some(:perch(perch)) { return point }
  shift = @pull.clamp(-2.0 * least_pull, 2.0 * least_pull)
  if frame.is_narrow { point.plus(0.0, shift) } else { point.plus(shift, 0.0) }
}

fn in_picture(client_x: F64, client_y: F64) -> Point {
  box = page.rect("#roost") else return @pressed_at
  scale = frame.shape.width() / max(box.width, 1.0)
  Point { x: (client_x - box.x) * scale, y: (client_y - box.y) * scale }
}

fn bat_under(carried: Bat) -> Bat? {
  at = bat_position(carried)
  nearest = try Bat.all.min_by(bat => frame.home_of(bat).distance_to(at))
  if nearest != carried and frame.home_of(nearest).distance_to(at) < 120.0 { nearest } else { none }
}

fn lift(what: Load) {
  @load = what
  @has_dragged = true
  attention.pick(if what is :bat(bat) { bat } else { none })
  follow()
}

fn follow() {
  @offset = in_picture(@drag.pointer.x, @drag.pointer.y).plus(-@pressed_at.x, -@pressed_at.y)
}

fn put_down() {
  match @load {
    some(:bat(bat)) => if @target is some(other) { playing.swap(bat, other) }
    some(:perch(perch)) => if @pull.abs() >= least_pull { playing.slide(perch, @pull > 0.0) }
    none => {}
  }

  let_go()
}

// Puts back whatever is picked or carried.
pub fn cancel() {
  @drag.stop()
  let_go()
}

fn let_go() {
  @load = none
  attention.pick(none)
}
