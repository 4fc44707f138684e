// Which bat the keeper has picked, or is pointing at.
import ./game
import ./rules/bats { Bat }

pub var picked: Bat? = none
var hovered: Bat? = none

// The bat whose bonds are shown. It stays on the picked one while her new place is being chosen.
pub live subject: Bat? = if @picked is some(bat) { bat } else { @hovered }

// Each night and each dawn starts with nobody singled out, even if another tab brought it on.
task look_afresh {
  restart on game.past_dawns, game.is_night

  @picked = none
  @hovered = none
}

pub fn hover(bat: Bat?) { @hovered = bat }

pub fn pick(bat: Bat?) { @picked = bat }

// The first press picks a bat. During a night, a press on another makes the two trade places.
pub fn press(bat: Bat) {
  first = @picked else return pick(bat)
  if first != bat and not game.is_night { return pick(bat) }
  game.swap(first, bat)
  @picked = none
}
