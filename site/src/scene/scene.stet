// The picture of the roost.
import ../art/sky { Sky }
import ../art/stream { Stream }
import ../attention
import ../game
import ../rules/bats { Bat }
import ../rules/perches { perch_count }
import ./branches { Branch, GapButton }
import ./carrying
import ./frame
import ./resident { Resident }

pub view Scene() {
  <div class="scene">
    <Sky night={game.night_number - 1} is_dawn={not game.is_night}/>
    <svg
      id="roost"
      viewBox="0 0 {frame.shape.width()} {frame.shape.height()}"
      role="group"
      aria-label="The roost"
      on.touchmove={if carrying.drag.is_lifted { event.prevent_default() }}
    >
      <rect
        class="air"
        role="presentation"
        width="100%"
        height="100%"
        on.click={attention.pick(none)}
      />
      for perch in 0..perch_count { <Branch perch={perch}/> }
      <rect class="beam" width={frame.shape.width()} height="14"/>
      for bat in Bat.all { <Resident bat={bat}/> }
      if carrying.load is none { <Streams/> }
      if game.is_night {
        for gap in 0..perch_count - 1 { <GapButton gap={gap}/> }
      } else {
        <Grooming/>
      }
    </svg>
  </div>
}

view Streams() {
  <g class="streams" class.waiting={game.is_night} key={game.night_number}>
    for gift in game.dawn.gifts key (gift.giver, gift.taker) {
      <Stream
        gift={gift}
        from={frame.home_of(gift.giver)}
        to={frame.home_of(gift.taker)}
        is_foreseen={game.is_night}
        depth={if frame.is_narrow { 0.55 } else { 1.0 }}
      />
    }
  </g>
}

// A heart rises between each two neighbors who are grooming.
view Grooming() {
  for (bat, other) in game.dawn.groomed key (bat, other) {
    (left, right) = (frame.home_of(bat), frame.home_of(other))
    if left.distance_to(right) > 1.5 * frame.shape.spacing() { continue }
    <g
      transform="translate({(left.x + right.x) / 2.0} {left.y + 100.0})"
      style.--turn={bat.index()}
    >
      <path class="heart" d="M 0 7 C -13 -2 -6 -11 0 -4 C 6 -11 13 -2 0 7 Z"/>
    </g>
  }
}
