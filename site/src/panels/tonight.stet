// Who came home hungry, and what will become of each if the keeper changes nothing more.
import ../art/bat { Portrait }
import ../game
import ../rules/bats { Bat }
import ../rules/reading
import ../rules/sharing
import ../words { names, names_then }
import ./meaning { MeaningTag }

pub view Tonight() {
  <ul class="cases" aria-label="Bats who found no meal">
    for bat in game.dawn.night.missed { <Case bat={bat}/> }
  </ul>
}

view Case(bat: Bat) {
  live is_in_danger = game.dawn.roost.in_care.has(bat)
  live hand_fed = game.dawn.night.hand_fed.count(fed => fed == bat)
  live need = game.dawn.night.shortfall(bat) + @hand_fed

  <li class="case" class.in-danger={@is_in_danger} data-case={bat.name}>
    <header>
      <Portrait bat={bat} mood={if @is_in_danger { :hungry } else { :content }}/>
      <div>
        <h3>"{bat.label} needs {@need}"</h3>
        <p class="outlook">
          if @is_in_danger {
            "{sharing.shortfall(game.dawn.roost.bellies[bat.index()])} short: she'd go into care"
          } else {
            "She'll reach tomorrow"
          }
        </p>
      </div>
    </header>
    <ul class="sources">
      for gift in reading.gifts_to(game.dawn, bat) key gift.giver {
        <li>
          <span>"{gift.portions} from {gift.giver.label} "</span>
          <MeaningTag meaning={reading.meaning_of(game.dawn, gift)}/>
        </li>
      }
      if @hand_fed > 0 { <li>"{@hand_fed} from you, which earns no trust"</li> }
    </ul>
    <Hints bat={bat} is_in_danger={@is_in_danger}/>
    <footer>
      <button
        class="small"
        aria-label="Hand feed {bat.label}"
        disabled={not game.dawn.night.can_hand_feed(bat)}
        on.click={game.hand_feed(bat)}
      >
        "Hand feed 1"
      </button>
      if @hand_fed > 0 {
        <button
          class="small ghost"
          aria-label="Take back from {bat.label}"
          on.click={game.take_back_feed(bat)}
        >
          "Take back"
        </button>
      }
    </footer>
  </li>
}

view Hints(bat: Bat, is_in_danger: Bool) {
  live willing = reading.out_of_reach(game.dawn, bat)
  live debtors = reading.missed_chances(game.dawn, bat)

  if is_in_danger {
    <p class="hint">
      if @willing.is_empty() {
        "Nobody out of her reach would feed her."
      } else {
        "{names(@willing)} would share, but can't reach her."
      }
    </p>
  }
  if not @debtors.is_empty() {
    <p class="hint chance">
      "{names_then(@debtors, "owes", "owe")} her, and could repay it tonight."
    </p>
  }
}
