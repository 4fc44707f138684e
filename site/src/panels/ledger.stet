// A dawn's account of who gave what to whom.
import ../art/bat { Portrait }
import ../art/drops { Drops }
import ../rules/bats { Bat }
import ../rules/reading
import ../rules/roost { Dawn }
import ../rules/sharing { Gift }
import ../words { names_then, portions }
import ./meaning { MeaningTag }

pub view Ledger(dawn: Dawn) {
  <ul class="ledger" aria-label="Who gave what to whom">
    for gift in dawn.gifts key (gift.giver, gift.taker) {
      <li>
        <Passing gift={gift}/>
        <div>
          <p class="entry">
            "{gift.giver.label} gave {gift.taker.label} {portions(gift.portions)}"
          </p>
          <MeaningTag meaning={reading.meaning_of(dawn, gift)}/>
        </div>
      </li>
    }
    for bat in Bat.all {
      count = dawn.night.hand_fed.count(fed => fed == bat)
      if count == 0 { continue }
      <li>
        <span class="passing"><Drops filled={count} total={count}/><Portrait bat={bat}/></span>
        <p class="entry">"You gave {bat.label} {portions(count)}"</p>
      </li>
    }
    for bat in dawn.roost.in_care {
      <li class="care">
        <span class="passing"><Portrait bat={bat} mood={:hungry}/></span>
        <p class="entry">"{bat.label} was left hungry, and was taken into care"</p>
      </li>
    }
  </ul>
  <Footnotes dawn={dawn}/>
}

pub view Passing(gift: Gift) {
  <span class="passing">
    <Portrait bat={gift.giver}/>
    <Drops filled={gift.portions} total={gift.portions}/>
    <Portrait bat={gift.taker}/>
  </span>
}

view Footnotes(dawn: Dawn) {
  live partners = reading.new_partners(dawn).map(((bat, other)) => "{bat.label} & {other.label}")

  <div class="footnotes">
    if not @partners.is_empty() {
      <p class="grooming">
        "Groomed for the first time, and will now share: {@partners.join(", ")}."
      </p>
    }
    if not dawn.night.away.is_empty() {
      <p>"{names_then(dawn.night.away, "has", "have")} recovered, and will hunt again."</p>
    }
    <p class="total">
      "The roost held {portions(dawn.night.bellies.sum())} before sharing, and {dawn.roost.bellies.sum()} after."
    </p>
  </div>
}
