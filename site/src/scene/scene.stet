// The picture of the roost.
import ../art/bat { Hanging, Mood }
import ../art/drops { Gauge }
import ../art/sky { Sky }
import ../game
import ../rules/bats { Bat }
import ../rules/perches { Perch, perch_count }
import ../rules/sharing { daily_need }
import ./layout { Layout }

const narrow_screen = "(max-width: 640px)"

var is_narrow = Window.matches_media(narrow_screen)

live layout = Layout { is_narrow: @is_narrow, is_closed: game.dawn.seating.is_closed }

task follow_window {
  loop {
    await Window.wait_for(["resize"])
    @is_narrow = Window.matches_media(narrow_screen)
  }
}

pub view Scene() {
  <div class="scene">
    <Sky night={game.night_number - 1} is_dawn={not game.is_night}/>
    <svg
      id="roost"
      viewBox="0 0 {@layout.width()} {@layout.height()}"
      role="group"
      aria-label="The roost"
    >
      for perch in 0..perch_count { <Branch perch={perch}/> }
      <rect class="beam" x="-10" width={@layout.width() + 20.0} height="14"/>
      for bat in Bat.all { <Rooster bat={bat}/> }
    </svg>
  </div>
}

view Branch(perch: Perch) {
  live at = @layout.perch(perch)
  live half = @layout.perch_width() / 2.0

  <g class="perch" style.translate="{@at.x}px {@at.y}px">
    <path class="rope" d="M {4.0 - @half} 0 V -800 M {@half - 4.0} 0 V -800"/>
    <path class="wood" d="M {-@half} 0 q {@half / 2.0} -3 {@half} 0 t {@half} 0"/>
    <path class="grain" d="M {20.0 - @half} -2 h 40 m 50 2 h 24 m 60 1 h 50"/>
  </g>
}

view Rooster(bat: Bat) {
  live at = @layout.place(game.dawn.seating.place_of(bat))
  live belly = game.bellies[bat.index()]
  live mood: Mood = if @belly < daily_need {
    :hungry
  } else if game.is_night {
    :content
  } else {
    :asleep
  }

  <g
    class="bat"
    data-bat={bat.name}
    style.translate="{@at.x}px {@at.y}px"
    style.--turn={bat.index()}
  >
    <Hanging bat={bat} mood={@mood} belly={@belly}/>
    <text class="name" y="-36">{bat.label}</text>
    <g transform="translate(0 -22)"><Gauge belly={@belly}/></g>
  </g>
}
