// One bat in her place, which the keeper can press or drag.
import ../art/bat { Hanging, Mood }
import ../art/drops { Gauge }
import ../attention
import ../game
import ../rules/bats { Bat }
import ../rules/sharing { daily_need }
import ./carrying

pub view Resident(bat: Bat) {
  live at = carrying.bat_position(bat)
  live belly = game.bellies[bat.index()]
  live mood: Mood = if @belly < daily_need {
    :hungry
  } else if game.is_night {
    :content
  } else {
    :asleep
  }

  live perch = game.dawn.seating.perch_of(bat) + 1

  <g
    class="bat"
    class.movable={game.is_night}
    class.carried={carrying.load == some(:bat(bat))}
    class.target={carrying.target == bat}
    data-bat={bat.name}
    role="button"
    tabindex="0"
    aria-label={bat.label}
    aria-description="{@belly.with_noun("portion", "portions")}, on perch {@perch}"
    aria-pressed={attention.picked == bat}
    style.translate="{@at.x}px {@at.y}px"
    style.--turn={bat.index()}
    on.pointerdown={carrying.begin(:bat(bat), event)}
    on.pointerenter={if not event.touch { attention.hover(bat) }}
    on.pointerleave={attention.hover(none)}
    on.click={if not carrying.has_dragged { attention.press(bat) }}
    on.keydown.enter={attention.press(bat)}
    on.keydown.space.prevent={attention.press(bat)}
  >
    <rect class="spot" x="-44" y="-58" width="88" height="216" rx="18"/>
    <rect class="reach" x="-44" y="-58" width="88" height="48"/>
    <rect class="reach" x="-44" y="12" width="88" height="146"/>
    <Hanging bat={bat} mood={@mood} belly={@belly}/>
    <text class="name" y="-36">{bat.label}</text>
    <g transform="translate(0 -22)"><Gauge belly={@belly}/></g>
  </g>
}
