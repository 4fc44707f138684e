// The three ways to leave a season behind. Each erases its dawns, so each asks first.
import ./attention
import ./confirming { FinalStep, is_agreed }
import ./game
import ./playing
import ./rules/season { Seed }

pub fn ask_to_retry() {
  step = FinalStep {
    title: "Start this season over?",
    detail: "The bats will forget every favor. The same hunts will fail on the same nights.",
    accept: "Back to night 1",
  }

  if not await is_agreed(step, :if_the_season_differs) { return }
  attention.pick(none)
  playing.retry()
  attention.turn_to_heading()
}

pub fn ask_for_next_season() {
  step = FinalStep {
    title: "Leave this season behind?",
    detail: "Its dawns and stars won't be kept. The next season has its own run of luck.",
    accept: "On to the next season",
    is_destructive: false,
  }

  if await is_agreed(step, :if_the_season_differs) { playing.begin_next_season() }
}

pub fn ask_to_leave_for(seed: Seed) {
  leaving = game.current.seed
  step = FinalStep {
    title: "Leave season {leaving} behind?",
    detail: "This link is to season {seed}. Your moves, dawns and stars in season {leaving} won't be kept.",
    accept: "On to season {seed}",
    decline: "Stay in season {leaving}",
  }

  if await is_agreed(step, :if_the_season_differs) { playing.leave_for(seed) }
}
