// The picture of the roost.
import ../art/courses { Span }
import ../art/sky { Sky }
import ../art/stream { Streams }
import ../attention
import ../game
import ../rules/bats { Bat }
import ../rules/perches { perch_count }
import ./branches { Branch, GapButton }
import ./carrying
import ./frame
import ./resident { Resident }

pub view Scene() {
  <div class="scene">
    <Sky night={game.night_number - 1} is_dawn={not game.is_night}/>
    <svg
      id="roost"
      viewBox="0 0 {frame.shape.width()} {frame.shape.height()}"
      role="group"
      aria-label="The roost"
      on.touchmove={if carrying.drag.is_lifted { event.prevent_default() }}
    >
      <rect
        class="air"
        role="presentation"
        width="100%"
        height="100%"
        on.click={attention.pick(none)}
      />
      for perch in 0..perch_count { <Branch perch={perch}/> }
      <rect class="beam" width={frame.shape.width()} height="14"/>
      for bat in Bat.all { <Resident bat={bat}/> }
      if carrying.load is none { <Gifts/> }
      if game.is_night {
        for gap in 0..perch_count - 1 { <GapButton gap={gap}/> }
      } else {
        <Grooming/>
      }
    </svg>
  </div>
}

view Gifts() {
  live spans = game.dawn.gifts.map(gift => Span {
    gift,
    from: frame.home_of(gift.giver),
    to: frame.home_of(gift.taker),
  })

  // On a phone, the tags that say how the others stand to a bat take the streams' strip.
  <g
    class="streams"
    class.faded={frame.is_narrow and attention.subject is not none}
    class.waiting={game.is_night}
    key={game.night_number}
  >
    <Streams spans={@spans} room={frame.shape.stream_room()} is_foreseen={game.is_night}/>
  </g>
}

// A heart rises between each two neighbors who are grooming.
view Grooming() {
  for (bat, other) in game.dawn.groomed key (bat, other) {
    (left, right) = (frame.home_of(bat), frame.home_of(other))
    if left.distance_to(right) > 1.5 * frame.shape.spacing() { continue }
    <g
      transform="translate({(left.x + right.x) / 2.0} {left.y + 100.0})"
      style.--turn={bat.index()}
    >
      <path class="heart" d="M 0 7 C -13 -2 -6 -11 0 -4 C 6 -11 13 -2 0 7 Z"/>
    </g>
  }
}
