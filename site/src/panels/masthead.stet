// The top of the page: the season's number and calendar, the feed, and the way to the guide.
import icons { Icon }
import widgets/dialog
import ../art/drops { Drops }
import ../art/sky { Moon }
import ../game
import ../rules/hunts { NightIndex, forecast, season_length }
import ../rules/roost { feed_supply }
import ../starting_over
import ./guide { Guide }
import ./ledger { Ledger }

pub view Masthead() {
  var is_guide_open = false

  <header class="masthead">
    <hgroup>
      <h1>"Nine Bats Share Supper"</h1>
      <p class="season">"Season {game.current.seed}"</p>
    </hgroup>
    <Calendar/>
    <p class="feed" data-tip="Emergency feed. It has to last the whole season.">
      <span>"Feed: {game.dawn.roost.feed} left"</span>
      <Drops filled={game.dawn.roost.feed} total={feed_supply}/>
    </p>
    <div class="tools">
      <button class="ghost" on.click={@is_guide_open = true}>
        <Icon name={icons.book_open}/>"Guide"
      </button>
      <button
        class="ghost icon"
        aria-label="Start over"
        data-tip="Start over"
        on.click={await starting_over.ask_to_retry()}
      >
        <Icon name={icons.rotate_ccw}/>
      </button>
    </div>
  </header>
  if @is_guide_open { <Guide on.close={@is_guide_open = false}/> }
}

// A moon for each night. Those that are over open their dawn's ledger.
view Calendar() {
  var reading: NightIndex? = none

  // Another tab may erase the dawn that's being read.
  task close_ledger {
    restart on game.past_dawns

    @reading = none
  }

  <nav class="calendar" aria-label="The season's nights">
    for night in 0..season_length {
      is_over = night < game.past_dawns.size
      outlook =
        "Night {night + 1}: {forecast[night].label}, up to {forecast[night].misses} failed hunts"
      label = if is_over { "Read dawn {night + 1}" } else { copy outlook }
      <button
        class="plain"
        aria-label={label}
        data-tip={label}
        aria-disabled={not is_over}
        aria-current={night + 1 == game.night_number}
        on.click={if is_over { @reading = night }}
      >
        <svg viewBox="-14 -14 28 28" aria-hidden="true"><Moon night={night}/></svg>
        "{night + 1}"
      </button>
    }
  </nav>
  if @reading is some(night) and game.past_dawns.get(night) is some(dawn) {
    <dialog.Dialog class="journal" aria-label="Dawn {night + 1}" on.close={@reading = none}>
      // The focus would otherwise start at "Close", and scroll a long dawn to its end.
      <h2 tabindex="-1" autofocus>"Dawn {night + 1}"</h2>
      <Ledger dawn={dawn}/>
      <footer><button on.click={@reading = none}>"Close"</button></footer>
    </dialog.Dialog>
  }
}
