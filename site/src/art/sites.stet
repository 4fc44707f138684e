// The two release sites, as seen from inside. Each is 560 by 340, with a perch at a height of 88.
import ../rules/release { Site }

pub view Home(site: Site) {
  <g class={site.name}>
    <rect class="night" width="560" height="340"/>
    <path class="far" d="M 0 300 C 90 262 150 306 250 288 S 440 262 560 296 V 340 H 0 Z"/>
    for fly in 1..16 {
      <circle
        class="firefly"
        cx={40 + fly * fly * 53 % 480}
        cy={236 + fly * 37 % 90}
        r="1.8"
        style.--turn={fly}
      />
    }
    match site {
      :fig => <Fig/>
      :well => <Well/>
    }
  </g>
}

view Fig() {
  <path
    class="wall"
    d="M 0 0 H 560 V 340 H 480 Q 536 316 534 220 Q 552 90 520 34 Q 490 8 280 10 Q 70 8 40 34 Q 8 90 26 220 Q 24 316 80 340 H 0 Z"
  />
  <path
    class="seams"
    d="M 8 30 Q 0 150 12 240 Q 14 300 40 336 M 552 30 Q 560 150 548 240 Q 546 300 520 336"
  />
  <path class="bar" d="M 10 96 Q 60 84 150 88 T 300 88 T 450 87 T 552 78"/>
  for leaf in 0..7 {
    <Leaf x={6 + leaf * 7 % 22} y={6 + leaf * 12} turn={leaf * 47 % 110 - 30}/>
    <Leaf x={554 - leaf * 9 % 22} y={4 + leaf * 11} turn={210 - leaf * 59 % 110}/>
  }
}

view Leaf(x: Int, y: Int, turn: Int) {
  <path
    class="leaf"
    d="M 0 0 Q 14 -13 32 0 Q 14 13 0 0 Z"
    transform="translate({x} {y}) rotate({turn})"
  />
}

view Well() {
  for row in 0..10 {
    width = if row % 2 == 0 { 52 } else { 36 }
    <rect class="wall" x="-10" y={row * 35 - 4} width={width} height="32" rx="7"/>
    <rect class="wall" x={570 - width} y={row * 35 - 4} width={width} height="32" rx="7"/>
  }
  <ellipse class="water" cx="280" cy="346" rx="260" ry="28"/>
  <path class="seams" d="M 200 330 h 60 m 30 -4 h 70 m -110 11 h 80"/>
  <path class="bar" d="M 20 88 H 540"/>
  for leaf in 0..4 { <Leaf x={36} y={300} turn={leaf * 30 - 100}/> }
}
