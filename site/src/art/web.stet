// The web of trust: some bats in a ring, and a thread for each bond between them.
import math { tau }
import ../rules/bats { Bat, pairs }
import ../rules/bonds { Bond, Bonds }
import ../rules/reading { Tie, tie }
import ../scene/layout { Point }
import ./bat { Medallion }

const ring_radius = 108.0

fn on_ring(ring: [Bat], bat: Bat, radius: F64) -> Point {
  at = ring.find(bat) else panic("she isn't in this ring")
  angle = tau * (F64(at) + 0.5) / F64(ring.size)
  Point { x: radius * angle.sin(), y: -radius * angle.cos() }
}

// Threads fade if they aren't the `subject`'s, or if they'd be cut by sending away those who are
// `leaving`. The `safe` bats get a tick.
pub view Web(ring: [Bat], bonds: Bonds, safe: [Bat], subject: Bat? = none, leaving: [Bat] = []) {
  <svg class="web" viewBox="-165 -144 330 296" role="img" aria-label={summary(ring, bonds)}>
    for (bat, other) in pairs(ring) key (bat, other) {
      bond = bonds.between(bat, other)
      if tie(bond) == :stranger { continue }
      is_aside = subject is not none and subject != bat and subject != other
      <g
        class="thread {tie(bond).name}"
        class.faded={is_aside or leaving.has(bat) != leaving.has(other)}
        data-pair="{bat.name}-{other.name}"
      >
        <Thread
          from={on_ring(ring, bat, ring_radius)}
          to={on_ring(ring, other, ring_radius)}
          bond={bond}
        />
      </g>
    }
    for bat in ring {
      <Knot bat={bat} at={on_ring(ring, bat, ring_radius)} is_safe={safe.has(bat)}/>
    }
  </svg>
}

fn summary(ring: [Bat], bonds: Bonds) -> Text {
  lasting = pairs(ring).filter(((bat, other)) => bonds.between(bat, other).is_lasting())
  listed = lasting.map(((bat, other)) => "{bat.label} and {other.label}").join("; ")
  "Family and friends: {if lasting.is_empty() { "none" } else { listed }}"
}

// A friendship thickens with each repaid favor. A debt has an arrow, toward the bat who's owed.
view Thread(from: Point, to: Point, bond: Bond) {
  live heading = (to.y - from.y).atan2(to.x - from.x) * 360.0 / tau

  <path
    class="line"
    d="M {from.x} {from.y} L {to.x} {to.y}"
    style.--repaid={min(bond.repaid(), 3)}
  />
  if tie(bond) is :owes | :is_owed {
    <path
      class="arrow"
      d={if bond.owes() { "M -5 -5 L 6 0 L -5 5 Z" } else { "M 5 -5 L -6 0 L 5 5 Z" }}
      transform="translate({(from.x + to.x) / 2.0} {(from.y + to.y) / 2.0}) rotate({@heading})"
    />
  }
}

view Knot(bat: Bat, at: Point, is_safe: Bool) {
  <g class="knot" class.safe={is_safe} transform="translate({at.x} {at.y})">
    <g transform="scale(0.42) translate(0 6)"><Medallion bat={bat}/></g>
    <text x={at.x * 0.2} y={if at.y < 0.0 { -26 } else { 35 }}>
      {bat.label}
    </text>
    if is_safe {
      <circle class="seal" cx="16" cy="13" r="8"/>
      <path class="tick" d="M 12 13 l 3 3 l 5 -6"/>
    }
  </g>
}

pub view Legend() {
  <ul class="legend">
    for (kind, label) in [
      (Tie.groomed, "groomed"),
      (Tie.owes, "owes"),
      (Tie.friend, "friends"),
      (Tie.kin, "family"),
    ]
        key kind {
      <li>
        <svg class={kind.name} viewBox="0 -6 22 12" width="22" aria-hidden="true">
          <path class="line" d="M 2 0 H 20"/>
          if kind == :owes { <path class="arrow" d="M 12 -5 L 22 0 L 12 5 Z"/> }
        </svg>
        {label}
      </li>
    }
  </ul>
}
