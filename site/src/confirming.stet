// The question before a step that can't be undone.
import widgets/dialog
import ./fleeting { until_next_move }
import ./game

// Another tab may play on while the question is up, and there are two rules for when that drops the
// yes. They differ only if its moves cancel out.
pub type Dropped =
  // For erasing a season. If it's as it was, the keeper loses just what she agreed to lose.
  | if_the_season_differs
  // For the release. Any move shows that the groups are still being chosen in the other tab.
  | after_any_move

pub data FinalStep {
  title: Text,
  detail: Text,
  accept: Text,
  decline: Text? = none,
  is_destructive: Bool = true,
}

// Whether the keeper says yes, and that still stands.
pub fn is_agreed(step: FinalStep, dropped: Dropped) -> Bool {
  asked_about = game.current
  is_undisturbed = until_next_move(true)
  is_sure = await dialog.confirm(
    step.title,
    detail: step.detail,
    accept: step.accept,
    decline: step.decline,
    is_destructive: step.is_destructive,
  )
  is_sure and match dropped {
    :if_the_season_differs => game.current == asked_about
    :after_any_move => is_undisturbed.value() else false
  }
}
