// The perches, and the buttons that push them together.
import ../asking
import ../game
import ../playing
import ../rules/perches { Gap, Perch }
import ../words { gap_move }
import ./carrying
import ./frame

pub view Branch(perch: Perch) {
  live at = carrying.perch_position(perch)
  live half = frame.shape.perch_width() / 2.0
  live is_joined_to_next = game.dawn.seating.is_closed.get(perch) == true

  <g
    class="perch"
    data-perch={perch}
    class.movable={game.is_night}
    class.carried={carrying.load == some(:perch(perch))}
    style.translate="{@at.x}px {@at.y}px"
    on.pointerdown={carrying.begin(:perch(perch), event)}
  >
    <path class="rope" d="M {2.0 - @half} 0 V -800 M {@half - 2.0} 0 V -800"/>
    if @is_joined_to_next {
      if frame.is_narrow { <Ladders half={@half}/> } else { <Lashing half={@half}/> }
    }
    <rect class="grip" x={-@half} y="-14" width={2.0 * @half} height="30"/>
    <path class="wood" d="M {-@half} 0 q {@half / 2.0} -3 {@half} 0 t {@half} 0"/>
    <path class="grain" d="M {20.0 - @half} -2 h 40 m 50 2 h 24 m 60 1 h 50"/>
  </g>
}

// Perches that are side by side are tied end to end.
view Lashing(half: F64) {
  <path class="lashing" d="M {half - 4.0} 2 q 17 22 34 0 M {half - 4.0} 2 q 17 8 34 0"/>
}

// Perches that are one above another can't touch, so ladders show that they're together.
view Ladders(half: F64) {
  for side in [-1, 1] {
    <g transform="translate({F64(side) * (half - 2.0)} 0)">
      <path class="rungs" d="M 0 16 V 226"/>
    </g>
  }
}

pub view GapButton(gap: Gap) {
  live at = frame.shape.gap(gap)
  live is_closed = game.dawn.seating.is_closed[gap]
  live label = gap_move(gap, not @is_closed)
  live is_advised = asking.advised_moves.has(:set_gap(gap, not @is_closed))

  fn toggle() { playing.set_gap(gap, not @is_closed) }

  <g
    class="gap"
    class.closed={@is_closed}
    class.advised={@is_advised}
    role="button"
    tabindex="0"
    aria-label={@label}
    data-tip={@label}
    style.translate="{@at.x}px {@at.y}px"
    on.click={toggle()}
    on.keydown.enter={if not event.repeat { toggle() }}
    on.keydown.space.prevent={if not event.repeat { toggle() }}
  >
    if @is_advised {
      <circle class="mark" r={if frame.is_narrow { 35 } else { 27 }}/>
    }
    <circle r={if frame.is_narrow { 28 } else { 20 }}/>
    <path
      transform="rotate({if frame.is_narrow { 90 } else { 0 }})"
      d={
        if @is_closed {
          "M -3 0 H -13 l 5 -5 m -5 5 l 5 5 M 3 0 H 13 l -5 -5 m 5 5 l -5 5"
        } else {
          "M -13 0 H -3 l -5 -5 m 5 5 l -5 5 M 13 0 H 3 l 5 -5 m -5 5 l 5 5"
        }
      }
    />
  </g>
}
