// The panel under the roost, which has tonight's cases or this dawn's ledger.
import icons { Icon }
import ../attention
import ../game
import ../playing
import ../rules/hunts { forecast, season_length }
import ../words { names, names_then }
import ./ledger { Ledger }
import ./notice
import ./tonight { Tonight }

// The first nights each teach one thing.
const lessons: List<Text> = [
  "Bruma found no meal, but her mother Alba would share. Drag Bruma to Alba's perch, or press her and then Greta.",
  "Perch mates groom at dawn, and will share from then on. Mix strangers to widen the circle.",
  "A repaid favor makes a friendship. Hang a hungry bat beside one who owes her.",
  "Moonlight spoils more hunts. Push perches together, and food can pass between them.",
]

live heading = if game.is_night {
  "Night {game.night_number}: {forecast[game.night_number - 1].label}"
} else {
  "Dawn {game.night_number}: Who gave what to whom"
}

live next_step = if game.is_night {
  "Wait for dawn"
} else if game.night_number < season_length {
  "On to night {game.night_number + 1}"
} else {
  "Choose release groups"
}

fn go_on() {
  if game.is_night { playing.wait_for_dawn() } else { playing.leave_dawn() }
}

pub view Desk() {
  <section class="panel desk">
    <header>
      <div aria-live="polite">
        <h2 id="heading" tabindex="-1" aria-describedby={notice.showing}>{@heading}</h2>
        if game.is_night { <News/> }
      </div>

      // The key makes it another button each time, so a double click skips no dawn or night.
      // Nor may its second half leave the focus here, for the next Space to end the night.
      <button
        class="primary"
        key={(game.current.seed, game.night_number, game.is_night)}
        autofocus={not game.is_night}
        aria-describedby={if game.is_night { none } else { notice.showing }}
        on.mousedown={event.prevent_default()}
        on.click={go_on()}
      >
        {@next_step}
        <Icon name={if game.is_night { icons.sunrise } else { icons.moon }}/>
      </button>
    </header>
    if game.is_night { <Tonight/> } else { <Ledger dawn={game.dawn}/> }
  </section>
}

// The prompt covers the news without replacing it, so that nothing shifts under a finger.
view News() {
  <div class="news">
    <p class.covered={attention.picked is not none}>{news()}</p>
    if attention.picked is some(bat) { <p>"Choose a bat to trade places with {bat.label}."</p> }
  </div>
}

fn news() -> Text {
  away = game.dawn.night.away
  opening = lesson_or_misses()
  if away.is_empty() {
    opening
  } else {
    "{opening} {names_then(away, "is", "are")} in care tonight."
  }
}

fn lesson_or_misses() -> Text {
  if lessons.get(game.night_number - 1) is some(lesson) { return lesson }
  missed = game.dawn.night.missed
  if missed.is_empty() { "Every hunter found a meal." } else { "{names(missed)} found no meal." }
}
