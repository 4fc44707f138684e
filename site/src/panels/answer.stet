// The button that asks for advice, and the answer.
import ../asking { Answer, Question }
import ../rules/advice { friends_only_at }
import ../rules/bats { Bat, bat_count }
import ../rules/moves { Move }
import ../rules/plans { Plan }
import ../rules/regrouping { destination }
import ../words { gap_move }

// The caption tells the buttons in one case apart. A screen reader has the button's name for that.
pub view ShowMeHow(question: Question, caption: Str = "") {
  <div class="ask">
    <button
      class="small"
      id={question.id()}
      aria-label="Show me how {topic(question)}"
      on.click={asking.ask(question)}
    >
      "Show me how"
    </button>
    if not caption.is_empty() { <span aria-hidden="true">{caption}</span> }
  </div>
}

fn topic(question: Question) -> Text {
  match question {
    :tonight(:reach_tomorrow(bat)) => "{bat.label} could reach tomorrow"
    :tonight(:repay(debtor, bat)) => "{debtor.label} could repay {bat.label}"
    :best_split => "to split the groups"
  }
}

fn outcome(question: Question) -> Text {
  match question {
    :tonight(:reach_tomorrow(bat)) => "{bat.label} will reach tomorrow"
    :tonight(:repay(debtor, bat)) => "{debtor.label} will repay {bat.label}"
    :best_split => "the bats have changed groups"
  }
}

pub view Answers() {
  <div id="answers" aria-live="polite">
    if asking.taken is some(answer) {
      <div class="taken">
        <p id="done" tabindex="-1">"Done: {outcome(answer.question)}."</p>
        <button on.click={asking.put_them_back()}>"Put them back"</button>
      </div>
    }
    if asking.showing is some(answer) { <Reply key={answer.question} answer={answer}/> }
  </div>
}

view Reply(answer: Answer) {
  <div class="answer" on.keydown.escape={asking.decline()}>
    <div>
      <h3 id="answer-heading" tabindex="-1">"How {topic(answer.question)}"</h3>
      if answer.plan is some(plan) {
        match plan.steps {
          :reseat(moves) => <Reseating plan={plan} moves={moves}/>
          :regroup(movers) => <Regrouping plan={plan} movers={movers}/>
        }
      } else {
        <p>"No seating does that without leaving a bat shorter."</p>
      }
    </div>
    <footer>
      if answer.plan is not none {
        <button class="go" on.click={asking.do_it()}>"Do it"</button>
      }
      <button class="ghost" on.click={asking.decline()}>"Not now"</button>
    </footer>
  </div>
}

view Reseating(plan: Plan, moves: List<Move>) {
  live now = plan.before.latest_dawn()
  live advised = plan.after.latest_dawn()

  <ol class="steps">
    for at, move in moves key at {
      <li>
        match move {
          :swap(bat, other) => "Swap {bat.label} and {other.label}."
          :set_gap(gap, is_closed) => "{gap_move(gap, is_closed)}."
        }
      </li>
    }
  </ol>
  for (bat, other) in friends_only_at(@advised, @now) key (bat, other) {
    <p class="gain">"{bat.label} and {other.label} would become friends."</p>
  }
  for (bat, other) in friends_only_at(@now, @advised) key (bat, other) {
    <p class="loss">"{bat.label} and {other.label} would no longer become friends."</p>
  }
}

view Regrouping(plan: Plan, movers: List<Bat>) {
  (:choosing(now), :choosing(advised)) = (plan.before.stage, plan.after.stage) else return
  safe = advised.safe_bats(plan.after.latest_dawn().roost.bonds)

  <ol class="steps">
    for bat in movers {
      <li>"Move {bat.label} to {destination(now, bat).label.lower_ascii()}."</li>
    }
  </ol>
  <p class="gain">"{safe.size} of {bat_count} would be safe."</p>
}
