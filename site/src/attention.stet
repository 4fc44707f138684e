// Which bat the keeper has picked, or is pointing at, and where the focus goes as a night begins.
import ./game
import ./playing
import ./rules/bats { Bat }

pub var picked: Bat? = none
var hovered: Bat? = none

// The bat whose bonds are shown. It stays on the picked one while her new place is being chosen.
pub live subject: Bat? = if @picked is some(bat) { bat } else { @hovered }

// Each night and each dawn starts with nobody singled out, even if another tab brought it on.
task look_afresh {
  restart on game.current.seed, game.past_dawns, game.is_night

  @picked = none
  @hovered = none
  if game.is_night { turn_to_heading() }
}

// Each stage has a heading. It takes the focus, since no key does anything there.
pub fn turn_to_heading() {
  Window.focus("heading")
  scroll_to_top()
}

// The focus can scroll the top out of a short window, and so can a reload, by the next frame.
pub action scroll_to_top() {
  overlap if running

  _ = await Window.next_frame()
  Window.scroll("html", 0, 0)
}

pub fn hover(bat: Bat?) { @hovered = bat }

pub fn pick(bat: Bat?) { @picked = bat }

// The first press picks a bat. During a night, a press on another makes the two trade places.
pub fn press(bat: Bat) {
  first = @picked else return pick(bat)
  if first != bat and not game.is_night { return pick(bat) }
  if first != bat { playing.swap(first, bat) }
  @picked = none
}
