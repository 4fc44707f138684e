// Portions are drawn as drops wherever they appear.
import ../rules/sharing { daily_need, full_belly }

pub const drop = "M 0 -8 C 3 -3 5.5 0 5.5 2.5 A 5.5 5.5 0 0 1 -5.5 2.5 C -5.5 0 -3 -3 0 -8 Z"

// A belly, centered on the origin. What she needs is left of the line, and what's spare is right.
pub view Gauge(belly: Int) {
  <g class="gauge">
    for at in 0..full_belly {
      <path
        class="drop"
        class.full={at < belly}
        class.needed={at >= belly and at < daily_need}
        d={drop}
        transform="translate({14 * at - 31 + (if at < daily_need { 0 } else { 6 })} 0)"
      />
    }
    <path class="divider" d="M 7 -7 V 8"/>
  </g>
}

// A row of portions for use in HTML, of which the first `filled` are there.
pub view Drops(filled: Int, total: Int) {
  <svg
    class="drops"
    viewBox="-7 -9 {14 * total} 18"
    width={14 * total}
    height="18"
    aria-hidden="true"
  >
    for at in 0..total {
      <path class="drop" class.full={at < filled} d={drop} transform="translate({14 * at} 0)"/>
    }
  </svg>
}
