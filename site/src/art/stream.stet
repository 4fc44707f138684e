// A gift, drawn as a stream that runs from under one bat's head to another's.
import ../rules/sharing { Gift }
import ../scene/layout { Point }
import ./drops { drop }

// Streams begin and end between the ears, which are this far below the feet.
const ears = 142.0

// `from` and `to` are where the two bats grip. A gift that's only foreseen is drawn faintly.
pub view Stream(gift: Gift, from: Point, to: Point, is_foreseen: Bool = false, depth: F64 = 1.0) {
  live lean = if from.x < to.x { 7.0 } else { -7.0 }
  live start = from.plus(@lean, ears)
  live end = to.plus(-@lean, ears)

  // A longer stream hangs lower, so that it passes under the shorter ones.
  live sag = depth * max(7.5 * (to.x - from.x).abs().sqrt() - 36.0, 36.0)
  live curve = "M {@start.x} {@start.y} C {@start.x} {@start.y + @sag} {@end.x} {@end.y + @sag} {@end.x} {@end.y}"
  live middle = Point { x: (@start.x + @end.x) / 2.0, y: (@start.y + @end.y) / 2.0 + 0.75 * @sag }
  live width = 14 * gift.portions + 10

  <g class="stream" class.foreseen={is_foreseen} data-gift="{gift.giver.name}-{gift.taker.name}">
    <path class="bed" d={@curve}/>
    <path class="current" d={@curve}/>
    <path class="arrow" d="M {@end.x} {@end.y - 4.0} l 7 12 h -14 Z"/>
    <g transform="translate({@middle.x} {@middle.y})">
      <rect x={-@width / 2} y="-12" width={@width} height="24" rx="12"/>
      for at in 0..gift.portions {
        <path
          class="portion"
          d={drop}
          transform="translate({14 * at - 7 * (gift.portions - 1)} 0)"
        />
      }
    </g>
  </g>
}
