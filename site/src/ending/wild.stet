// One group in its new home, on a bad night. The keeper can choose whose night it is.
import ../art/bat { Hanging }
import ../art/courses { Room, Span }
import ../art/drops { Gauge }
import ../art/sites { Home }
import ../art/stream { Streams }
import ../rules/bats { Bat }
import ../rules/bonds { Bonds }
import ../rules/release { BadNight, Site, bad_night, hardest_night }
import ../scene/layout { Point }
import ../words { names, names_then, portions }

const stream_room = Room { top: 194.0, bottom: 244.0, spacing: 94.0, middle: 280.0 }

pub view Wild(site: Site, group: List<Bat>, bonds: Bonds) {
  var chosen: List<Bat>? = none

  live hardest = hardest_night(bonds, group) else panic("a released group has at least four bats")
  live night = if @chosen is some(pair) { bad_night(bonds, group, pair) } else { @hardest }
  live spans = @night.gifts.map(gift => Span {
    gift,
    from: grip(group, gift.giver),
    to: grip(group, gift.taker),
  })

  // She takes the place of whichever of the two was chosen first.
  fn choose(bat: Bat) {
    if not @night.unlucky.has(bat) { @chosen = [@night.unlucky[1], bat] }
  }

  <section class="panel wild" data-site={site.name}>
    <svg viewBox="0 0 560 340" role="group" aria-label={site.label}>
      <Home site={site}/>
      for bat in group {
        <Settler bat={bat} at={grip(group, bat)} night={@night} on.choose={choose(bat)}/>
      }
      <Streams spans={@spans} room={stream_room}/>
    </svg>
    <div class="account" aria-live="polite">
      <h3>
        "{site.label}, on {if @chosen is none { "its hardest night" } else { "another bad night" }}"
      </h3>
      <p class="story">{story(@night)}</p>
      <p class="ending" class.sad={not @night.left_out.is_empty()}>
        if @night.left_out.is_empty() {
          "Nobody is left out."
        } else {
          "{names_then(@night.left_out, "is", "are")} left out, and taken into care by the field team."
        }
      </p>
      <p class="muted">"Press a bat to see what happens when the bad night is hers."</p>
    </div>
  </section>
}

fn grip(group: [Bat], bat: Bat) -> Point {
  at = group.find(bat) else panic("she isn't in this group")
  Point {
    x: stream_room.middle + stream_room.spacing * (F64(at) - F64(group.size - 1) / 2.0),
    y: 88.0,
  }
}

fn story(night: BadNight) -> Text {
  gifts = night.gifts.map(
    gift => " {gift.giver.label} gives {gift.taker.label} {portions(gift.portions)}."
  )
  "{names(night.unlucky)} find nothing.{gifts.join("")}"
}

view Settler(bat: Bat, at: Point, night: BadNight, on.choose) {
  live belly = night.bellies[bat.index()]

  <g
    class="settler"
    role="button"
    tabindex="0"
    aria-label="Give {bat.label} a bad night"
    aria-pressed={night.unlucky.has(bat)}
    transform="translate({at.x} {at.y})"
    style.--turn={bat.index()}
    on.click={on.choose()}
    on.keydown.enter={on.choose()}
    on.keydown.space.prevent={on.choose()}
  >
    <rect x="-44" y="-60" width="88" height="218" rx="18"/>
    <Hanging
      bat={bat}
      mood={if night.left_out.has(bat) { :hungry } else { :content }}
      belly={@belly}
    />
    <text y="-38">{bat.label}</text>
    <g transform="translate(0 -23)"><Gauge belly={@belly}/></g>
  </g>
}
