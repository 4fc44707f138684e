// Drawings of the bats. Each one's colors are in style.css.
import ../rules/bats { Bat }

pub type Mood = content | hungry | asleep

// A bat hangs from the origin, and her head is this far below it.
pub const head_drop = 104.0

const ear = "M -26 0 Q -40 -22 -32 -46 Q -12 -38 -5 -20 Z"
const torn_ear = "M -26 0 Q -35 -14 -35 -26 L -26 -29 L -35 -35 L -32 -46 Q -12 -38 -5 -20 Z"

// Her wings, as they show behind her head in a portrait.
const collar = "M -46 -8 Q -36 6 0 6 Q 36 6 46 -8 Q 50 10 38 25 Q 30 22 25 35 Q 14 31 0 43 Q -14 31 -25 35 Q -30 22 -38 25 Q -50 10 -46 -8 Z"

// A head that's the right way up, with its center at the origin.
pub view Head(bat: Bat, mood: Mood = :content) {
  <g class="head {bat.name} {mood.name}">
    <Ear is_torn={bat == :eco}/>
    <g transform="scale(-1 1)"><Ear is_torn={false}/></g>
    <path
      class="fur"
      d="M 0 -25 Q 24 -25 28 -2 L 33 4 L 28 6 L 31 12 L 24 13 Q 16 25 0 25 Q -16 25 -24 13 L -31 12 L -28 6 L -33 4 L -28 -2 Q -24 -25 0 -25 Z"
    />
    if bat.is_young {
      <path class="fur" d="M -8 -22 L -9 -32 L -3 -27 L 1 -37 L 4 -27 L 10 -31 L 8 -22 Z"/>
    }
    if bat == :greta or bat == :dulce {
      <path class="pale" d="M 0 -24 Q 7 -16 0 -4 Q -7 -16 0 -24 Z"/>
    }
    <ellipse class="pale" cy="11" rx="15" ry="12"/>
    <Face mood={mood}/>
  </g>
}

view Ear(is_torn: Bool) {
  <path class="fur" d={if is_torn { torn_ear } else { ear }}/>
  <path class="inner-ear" d="M -23 -13 Q -28 -24 -27 -37 Q -17 -31 -13 -21 Z"/>
}

view Face(mood: Mood) {
  <path class="blush" d="M -21 8 h 2 M 19 8 h 2"/>
  if mood == :asleep {
    <path class="line" d="M -17 -4 q 5 5 10 0 M 7 -4 q 5 5 10 0"/>
  } else {
    <g class="eyes">
      <path class="pupils" d="M -12 -4 v 1 M 12 -4 v 1"/>
      <path class="glints" d="M -13.5 -2 h 0 M 10.5 -2 h 0"/>
    </g>
  }
  <path class="nose" d="M 0 10 Q -8 8 -6 2 Q -4 -1 0 2 Q 4 -1 6 2 Q 8 8 0 10 Z"/>
  if mood == :hungry {
    <path class="line" d="M -18 -12 l 9 -4 M 18 -12 l -9 -4"/>
    <ellipse class="mouth" cy="17" rx="6.5" ry="5"/>
    <path class="fangs" d="M -5 13 l 2 5 l 2 -6 Z M 5 13 l -2 5 l -2 -6 Z"/>
  } else {
    <path class="fangs" d="M -7 15 l 2.4 6.5 l 2.4 -6.5 Z M 7 15 l -2.4 6.5 l -2.4 -6.5 Z"/>
    <path class="line lips" d="M -8.5 12.5 q 4.5 5 8.5 -0.5 q 4 5.5 8.5 0.5"/>
  }
}

// A face on a disc of the bat's own color, for use in HTML.
pub view Portrait(bat: Bat, mood: Mood = :content) {
  <svg class="portrait" viewBox="-50 -56 100 100" aria-hidden="true">
    <Medallion bat={bat} mood={mood}/>
  </svg>
}

pub view Medallion(bat: Bat, mood: Mood = :content) {
  <circle class="disc {bat.name}" cy="-6" r="49"/>
  <path class="membrane {bat.name}" d={collar}/>
  <g transform="translate(0 2) scale(0.95)"><Head bat={bat} mood={mood}/></g>
}

// The fuller she is, the rounder.
pub view Hanging(bat: Bat, mood: Mood, belly: Int) {
  <g class="hanging {bat.name} {mood.name}">
    <path class="legs" d="M -10 -5 q 4 -4 5 3 L -8 24 M 10 -5 q -4 -4 -5 3 L 8 24"/>
    <g class="body" style.scale="{0.7 + 0.07 * F64(belly)} 1">
      <path
        class="fur"
        d="M 0 14 C 24 14 33 48 30 70 C 28 100 -28 100 -30 70 C -33 48 -24 14 0 14 Z"
      />
      <ellipse class="pale" cy="60" rx="18" ry="28"/>
    </g>
    <Wing/>
    <g transform="scale(-1 1)"><Wing/></g>
    <ellipse class="shade" cy="88" rx="25" ry="14"/>
    <g transform="translate(0 {head_drop}) rotate(180)"><Head bat={bat} mood={mood}/></g>
  </g>
}

view Wing() {
  <g class="wing">
    <path
      class="membrane"
      d="M -24 90 C -44 72 -38 34 -7 10 Q -16 28 -9 42 Q -19 52 -11 66 Q -20 74 -14 88 Z"
    />
    <path
      class="bones"
      d="M -27 82 Q -32 44 -9 13 M -27 82 Q -24 58 -10 42 M -27 82 Q -21 71 -12 66"
    />
  </g>
}

// Upright and on the wing, with her head at the origin.
pub view Flying(bat: Bat) {
  <g class="flying {bat.name}">
    <SpreadWing/>
    <g transform="scale(-1 1)"><SpreadWing/></g>
    <ellipse class="fur" cy="38" rx="22" ry="30"/>
    <ellipse class="pale" cy="42" rx="13" ry="19"/>
    <Head bat={bat}/>
  </g>
}

view SpreadWing() {
  <g class="spread-wing">
    <path
      class="membrane"
      d="M -14 24 Q -40 -10 -66 -14 Q -102 -2 -122 36 Q -100 26 -86 48 Q -66 34 -52 58 Q -32 44 -12 60 Z"
    />
    <path class="bones" d="M -66 -12 Q -82 14 -86 46 M -66 -12 Q -58 24 -52 56"/>
  </g>
}

// Wrapped in the keeper's blanket, in the same space that she'd hang in.
pub view Swaddled(bat: Bat) {
  <g class="swaddled">
    <rect class="blanket" x="-31" y="62" width="62" height="80" rx="30"/>
    <g transform="translate(0 62)"><Head bat={bat} mood={:asleep}/></g>
    <path class="fold" d="M -32 76 Q 0 100 32 76 L 31 96 Q 0 114 -31 96 Z"/>
    <path class="cross" d="M 0 116 v 14 M -7 123 h 14"/>
  </g>
}
