// The picture of the roost.
import ../art/sky { Sky }
import ../attention
import ../game
import ../rules/bats { Bat }
import ../rules/perches { perch_count }
import ./branches { Branch, GapButton }
import ./carrying
import ./frame
import ./resident { Resident }

pub view Scene() {
  <div class="scene">
    <Sky night={game.night_number - 1} is_dawn={not game.is_night}/>
    <svg
      id="roost"
      viewBox="0 0 {frame.shape.width()} {frame.shape.height()}"
      role="group"
      aria-label="The roost"
      on.click={if event.target_is_self { attention.pick(none) }}
      on.touchmove={if carrying.drag.is_lifted { event.prevent_default() }}
    >
      for perch in 0..perch_count { <Branch perch={perch}/> }
      <rect class="beam" width={frame.shape.width()} height="14"/>
      for bat in Bat.all { <Resident bat={bat}/> }
      if game.is_night {
        for gap in 0..perch_count - 1 { <GapButton gap={gap}/> }
      }
    </svg>
  </div>
}
