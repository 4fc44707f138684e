// One bat in her place, which the keeper can press or drag.
import ../art/bat { Flying, Hanging, Mood, Swaddled }
import ../art/drops { Gauge }
import ../asking
import ../attention
import ../game
import ../rules/bats { Bat, kinship }
import ../rules/reading { tie }
import ../rules/sharing { daily_need }
import ../words { portions }
import ./carrying
import ./frame

pub view Resident(bat: Bat) {
  live at = carrying.bat_position(bat)
  live belly = game.bellies[bat.index()]
  live mood: Mood = if @belly < daily_need {
    :hungry
  } else if game.is_night {
    :content
  } else {
    :asleep
  }

  live is_in_care = if game.is_night {
    game.dawn.night.away.has(bat)
  } else {
    game.dawn.roost.in_care.has(bat)
  }

  live perch = game.dawn.seating.perch_of(bat) + 1

  <g
    class="bat"
    class.movable={game.is_night}
    class.carried={carrying.load == some(:bat(bat))}
    class.target={carrying.target == bat}
    class.advised={asking.advised_moves.any(move => move.swaps(bat))}
    data-bat={bat.name}
    role="button"
    tabindex="0"
    aria-label={bat.label}
    aria-description={if @is_in_care { "in care" } else { "{portions(@belly)}, on perch {@perch}" }}
    aria-pressed={attention.picked == bat}
    style.translate="{@at.x}px {@at.y}px"
    style.--turn={bat.index()}
    on.pointerdown={carrying.begin(:bat(bat), event)}
    on.pointerenter={if not event.touch { attention.hover(bat) }}
    on.pointerleave={attention.hover(none)}
    on.click={if not carrying.has_dragged { attention.press(bat) }}
    on.keydown.enter={if not event.repeat { attention.press(bat) }}
    on.keydown.space.prevent={if not event.repeat { attention.press(bat) }}
  >
    <rect class="spot" x="-44" y="-58" width="88" height="216" rx="18"/>
    <rect class="reach" x="-44" y="-58" width="88" height="48"/>
    <rect class="reach" x="-44" y="12" width="88" height="146"/>
    if @is_in_care {
      <g class="patient" class.away={game.is_night}><Swaddled bat={bat}/></g>
    } else {
      <Arrival key={game.night_number} bat={bat}>
        <Hanging bat={bat} mood={@mood} belly={@belly}/>
      </Arrival>
    }
    if attention.subject is some(subject) and subject != bat {
      <Relation bat={bat} subject={subject}/>
    }
    if game.is_night and game.dawn.roost.in_care.has(bat) and carrying.load is none {
      <Plea bat={bat}/>
    }
    <text class="name" y="-36">{bat.label}</text>
    if @is_in_care {
      <text class="note" y="-17">"in care"</text>
    } else {
      <g transform="translate(0 -22)"><Gauge belly={@belly}/></g>
    }
  </g>
}

// On a phone her case is out of sight, so the picture has to say that she's heading for care.
view Plea(bat: Bat) {
  <g class="plea" transform="translate(0 30)">
    <rect x="-33" y="-12" width="66" height="24" rx="12"/>
    <text y="5">"{sharing.shortfall(game.dawn.roost.bellies[bat.index()])} short"</text>
  </g>
}

// What this bat is to the one that the keeper is looking at.
view Relation(bat: Bat, subject: Bat) {
  live kind = tie(game.bonds.between(bat, subject))
  live label: Text = match @kind {
    :kin => kinship(subject, bat)?.name else "family"
    :owes => "owes her"
    :is_owed => "is owed"
    :friend | :groomed | :stranger => @kind.name
  }

  <g class="relation {@kind.name}" transform="translate(0 -68)">
    <rect x="-37" y="-11" width="74" height="22" rx="11"/>
    <text y="4.5">{@label}</text>
  </g>
}

// Each night begins with her flight home from the horizon, and a somersault onto the perch.
view Arrival(bat: Bat, children: view()) {
  var is_flying = game.is_night
  var home = frame.home_of(bat)

  task land {
    await sleep(2s)
    @is_flying = false
  }

  if @is_flying {
    <g
      class="flight"
      style.--from-x="{frame.shape.width() / 2.0 - @home.x}px"
      style.--from-y="{frame.shape.height() - 40.0 - @home.y}px"
    >
      <Flying bat={bat}/>
    </g>
  }
  <g class.landing={@is_flying}>children()</g>
}
