// Who came home hungry, and what will become of each if the keeper changes nothing more.
import ../art/bat { Portrait }
import ../game
import ../playing
import ../rules/bats { Bat }
import ../rules/hints { Hint }
import ../rules/reading
import ../rules/sharing
import ../words { names, names_then }
import ./answer { Answers, ShowMeHow }
import ./meaning { MeaningTag }

pub view Tonight() {
  // This takes the focus if another tab's move removes the button that had it.
  <section class="tonight" tabindex="-1" aria-label="Tonight's cases">
    <Answers/>
    <ul class="cases" aria-label="Bats who found no meal">
      for bat in game.dawn.night.missed { <Case bat={bat}/> }
    </ul>
  </section>
}

view Case(bat: Bat) {
  live is_in_danger = game.dawn.roost.in_care.has(bat)
  live hand_fed = game.dawn.night.hand_fed.count(fed => fed == bat)
  live need = game.dawn.night.shortfall(bat) + @hand_fed

  <li class="case" class.in-danger={@is_in_danger} data-case={bat.name}>
    <header>
      <Portrait bat={bat} mood={if @is_in_danger { :hungry } else { :content }}/>
      <div>
        <h3>"{bat.label} needs {@need}"</h3>
        <p class="outlook">
          if @is_in_danger {
            "{sharing.shortfall(game.dawn.roost.bellies[bat.index()])} short: she'd go into care"
          } else {
            "She'll reach tomorrow"
          }
        </p>
      </div>
    </header>
    <ul class="sources">
      for gift in reading.gifts_to(game.dawn, bat) key gift.giver {
        <li>
          <span>"{gift.portions} from {gift.giver.label} "</span>
          <MeaningTag meaning={reading.meaning_of(game.dawn, gift)}/>
        </li>
      }
      if @hand_fed > 0 { <li>"{@hand_fed} from you, which earns no trust"</li> }
    </ul>
    <Hints bat={bat}/>
    <footer>
      <button
        class="small"
        aria-label="Hand feed {bat.label}"
        disabled={not game.dawn.night.can_hand_feed(bat)}
        on.click={playing.hand_feed(bat)}
      >
        "Hand feed 1"
      </button>
      if @hand_fed > 0 {
        <button
          class="small ghost"
          aria-label="Take back from {bat.label}"
          on.click={playing.take_back_feed(bat)}
        >
          "Take back"
        </button>
      }
    </footer>
  </li>
}

view Hints(bat: Bat) {
  live reasons = hints.for_bat(game.dawn, bat)
  live debtors = hints.missed_chances(game.dawn, bat)

  for at, hint in @reasons key at { <p class="hint">{sentence(hint)}</p> }
  if game.dawn.roost.in_care.has(bat) and not @reasons.any(hint => hint is :needs_feed(_)) {
    <ShowMeHow question={:tonight(:reach_tomorrow(bat))} caption="to save her"/>
  }
  if not @debtors.is_empty() {
    <p class="hint chance">
      "{names_then(@debtors, "owes", "owe")} her, and could repay it tonight."
    </p>
  }
  for debtor in @debtors {
    <ShowMeHow question={:tonight(:repay(debtor, bat))} caption="{debtor.label} could repay her"/>
  }
}

fn sentence(hint: Hint) -> Text {
  match hint {
    :out_of_reach(givers) => "{names(givers)} would share, but can't reach her."
    :feeds_first(giver, takers) => "{giver.label} feeds {names(takers)} first."
    :needs_feed(portions) => "No seating is enough: she needs at least {portions} more from you."
  }
}
