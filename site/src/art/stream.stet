// Gifts, drawn as streams that run from under one bat's head to another's, in the giver's color.
import ./courses { Course, Room, Span, badge_height }
import ./drops { drop }

// Gifts that are only foreseen are drawn faintly.
pub view Streams(spans: List<Span>, room: Room, is_foreseen: Bool = false) {
  live plotted = courses.courses(spans, room)

  for course in @plotted key course.gift.pair() {
    <Stream course={course} is_foreseen={is_foreseen}/>
  }

  // These come last, so that no stream runs over one.
  for course in @plotted key course.gift.pair() {
    <Badge course={course} scale={room.badge_scale}/>
  }
}

view Stream(course: Course, is_foreseen: Bool) {
  live curve = course.path()

  <g
    class="stream {course.gift.giver.name}"
    class.foreseen={is_foreseen}
    data-gift="{course.gift.giver.name}-{course.gift.taker.name}"
  >
    <path class="bed" d={@curve}/>
    <path class="current" d={@curve}/>
    <path class="arrow" d="M {course.end().x} {course.end().y - 4.0} l 7 12 h -14 Z"/>
  </g>
}

view Badge(course: Course, scale: F64) {
  gift = course.gift

  <g
    class="gift-badge {gift.giver.name}"
    data-badge="{gift.giver.name}-{gift.taker.name}"
    transform="translate({course.badge.x} {course.badge.y}) scale({scale})"
  >
    <rect x="-44" y={-badge_height / 2.0} width="88" height={badge_height} rx="11"/>
    for at in 0..gift.portions {
      <path class="portion" d={drop} transform="translate({10 * at - 34} 0) scale(0.8)"/>
    }
    <text x={5 * gift.portions + 1} y="4.3">"to {gift.taker.label}"</text>
  </g>
}
