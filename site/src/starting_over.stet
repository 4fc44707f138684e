// The three ways to leave a season behind. Each erases its dawns, so each asks first. Another tab
// may play on while the question is up, and the yes is only for the season that it was asked about.
import widgets/dialog
import ./attention
import ./game
import ./playing
import ./rules/season { Seed }

pub fn ask_to_retry() {
  asked_about = game.current
  is_sure = await dialog.confirm(
    "Start this season over?",
    detail: "The bats will forget every favor. The same hunts will fail on the same nights.",
    accept: "Back to night 1",
    is_destructive: true,
  )
  if not is_sure or game.current != asked_about { return }
  attention.pick(none)
  playing.retry()
  attention.turn_to_tonight()
}

pub fn ask_for_next_season() {
  asked_about = game.current
  is_sure = await dialog.confirm(
    "Leave this season behind?",
    detail: "Its dawns and stars won't be kept. The next season has its own run of luck.",
    accept: "On to the next season",
  )
  if is_sure and game.current == asked_about { playing.begin_next_season() }
}

pub fn ask_to_leave_for(seed: Seed) {
  asked_about = game.current
  is_sure = await dialog.confirm(
    "Leave season {asked_about.seed} behind?",
    detail: "This link is to season {seed}. Your moves, dawns and stars in season {asked_about.seed} won't be kept.",
    accept: "On to season {seed}",
    decline: "Stay in season {asked_about.seed}",
    is_destructive: true,
  )
  if is_sure and game.current == asked_about { playing.leave_for(seed) }
}
