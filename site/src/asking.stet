// The advice that's showing, and the advice that was just taken. Neither is saved, and each lasts
// only until the next move.
import ./fleeting { until_next_move }
import ./game
import ./playing
import ./rules/advice { Aim }
import ./rules/moves { Move }
import ./rules/plans { Plan }

pub type Question = tonight(Aim) | best_split

// The id of the button that asks it.
pub fn Question.id(self) -> HtmlName {
  match self {
    :tonight(:reach_tomorrow(bat)) => "ask-{bat.name}"
    :tonight(:repay(debtor, bat)) => "ask-{debtor.name}-{bat.name}"
    :best_split => "ask-split"
  }
}

// It has no plan if there's no way.
pub data Answer { question: Question, plan: Plan? }

var asked = until_next_move<Answer>(none)
var followed = until_next_move<Answer>(none)

pub live showing = @asked.value()
pub live taken = @followed.value()

// The moves to mark in the roost.
pub live advised_moves: List<Move> = if @showing?.plan?.steps is some(:reseat(moves)) {
  moves
} else {
  []
}

pub fn ask(question: Question) {
  plan = match question {
    :tonight(aim) => plans.for_tonight(game.current, aim)
    :best_split => plans.for_release(game.current)
  }

  @asked = until_next_move(Answer { question, plan })
  turn_to("answer-heading")
}

pub fn close() { @asked = until_next_move<Answer>(none) }

pub fn decline() {
  answer = @showing else return
  close()
  Window.focus(answer.question.id())
}

pub fn do_it() {
  answer = @showing else return
  plan = answer.plan else return
  if not playing.carry_out(plan) { return }
  @followed = until_next_move(answer)
  turn_to("done")
}

pub fn put_them_back() {
  answer = @taken else return
  plan = answer.plan else return
  if playing.undo(plan) { Window.focus(answer.question.id()) }
}

// The focus goes to words and not to a button, so that a held key does nothing more. They're shown
// with as much of the roost as fits.
fn turn_to(id: Str) {
  Window.focus(id)
  if game.is_night { Window.scroll_into_view("roost") }
  Window.scroll_into_view("answers")
}
