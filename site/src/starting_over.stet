// The two ways to leave a season behind. Each erases its dawns, so each asks first.
import widgets/dialog
import ./attention
import ./game

pub fn ask_to_retry() {
  is_sure = await dialog.confirm(
    "Start this season over?",
    detail: "The bats will forget every favor. The same hunts will fail on the same nights.",
    accept: "Back to night 1",
    is_destructive: true,
  )
  if not is_sure { return }
  attention.pick(none)
  game.retry()
}

pub fn ask_for_next_season() {
  is_sure = await dialog.confirm(
    "Leave this season behind?",
    detail: "Its dawns and stars won't be kept. The next season has its own run of luck.",
    accept: "On to the next season",
  )
  if is_sure { game.begin_next_season() }
}
