// The advice that's showing, and the advice that was just taken. Neither is saved, and each lasts
// only until the next move.
import ./game
import ./rules/advice { Aim }
import ./rules/moves { Move }
import ./rules/plans { Plan }

pub type Question = tonight(Aim) | best_split

// The id of the button that asks it.
pub fn Question.id(self) -> HtmlName {
  match self {
    :tonight(:reach_tomorrow(bat)) => "ask-{bat.name}"
    :tonight(:repay(debtor, bat)) => "ask-{debtor.name}-{bat.name}"
    :best_split => "ask-split"
  }
}

// It has no plan if there's no way.
pub data Answer { question: Question, plan: Plan?, move_count: Int }

var asked: Answer? = none
var followed: Answer? = none

pub live showing = if_current(@asked, game.move_count)
pub live taken = if_current(@followed, game.move_count)

// The moves to mark in the roost.
pub live advised_moves: List<Move> = if @showing?.plan?.steps is some(:reseat(moves)) {
  moves
} else {
  []
}

fn if_current(answer: Answer?, move_count: Int) -> Answer? {
  if answer?.move_count == move_count { answer } else { none }
}

pub fn ask(question: Question) {
  plan = match question {
    :tonight(aim) => plans.for_tonight(game.current, aim)
    :best_split => plans.for_release(game.current)
  }

  @asked = Answer { question, plan, move_count: game.move_count }
  turn_to("answer-heading")
}

pub fn close() { @asked = none }

pub fn decline() {
  answer = @showing else return
  close()
  Window.focus(answer.question.id())
}

pub fn do_it() {
  answer = @showing else return
  plan = answer.plan else return
  if not game.carry_out(plan) { return }
  @followed = Answer { ..answer, move_count: game.move_count }
  turn_to("done")
}

pub fn put_them_back() {
  answer = @taken else return
  plan = answer.plan else return
  if game.undo(plan) { Window.focus(answer.question.id()) }
}

// The focus goes to words and not to a button, so that a held key does nothing more. They're shown
// with as much of the roost as fits.
fn turn_to(id: Str) {
  Window.focus(id)
  if game.is_night { Window.scroll_into_view("roost") }
  Window.scroll_into_view("answers")
}
