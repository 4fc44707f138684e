// The side panel: the whole web of trust, and under it either the goal or one bat's profile.
import ../art/bat { Portrait }
import ../art/web { Legend, Web }
import ../attention
import ../game
import ../rules/bats { Bat, bat_count, kinship }
import ../rules/reading { Tie, tie }
import ../words { names }

pub view Trust() {
  <aside class="panel trust">
    <header>
      <h2>"Web of trust"</h2>
      <p class="friendships">
        {game.bonds.friendship_count().with_noun("friendship", "friendships")}
      </p>
    </header>
    <div>
      <Web ring={Bat.all} bonds={game.bonds} safe={game.could_be_safe} subject={attention.subject}/>
      <Legend/>
    </div>
    <section class="detail">
      if attention.subject is some(bat) { <Profile bat={bat}/> } else { <Goal/> }
    </section>
  </aside>
}

view Goal() {
  <h3>"{game.could_be_safe.size} of {bat_count} ready for a bad night"</h3>
  <div class="meter" aria-hidden="true">
    for at in 0..bat_count { <span class.lit={at < game.could_be_safe.size}></span> }
  </div>
  <p>
    "After night 12 you'll release a group of five and a group of four. "
    "In the wild only family and friends share, and any two bats may go hungry on the same night."
  </p>
  <p>
    "So every bat needs "
    <strong>"at least two of them in her own group."</strong>
    " Those with a tick would be safe in today's best split."
  </p>
  <p class="muted">"Point at a bat, or press her, to see what she remembers."</p>
}

table heading(kind: Tie) -> Str {
  :kin      => "Family"
  :friend   => "Friends"
  :is_owed  => "Owed by"
  :owes     => "Owes"
  :groomed  => "Has groomed"
  :stranger => "Strangers"
}

view Profile(bat: Bat) {
  <header class="profile">
    <Portrait bat={bat}/>
    <div>
      <h3>{bat.label}</h3>
      <p class="muted">{bat.story}</p>
    </div>
  </header>
  <dl>
    for kind in Tie.all {
      others = Bat.all.filter(other => other != bat and tie(game.bonds.between(bat, other)) == kind)
      if others.is_empty() { continue }
      <div>
        <dt class={kind.name}>{heading(kind)}</dt>
        <dd>
          {names(others)}
          if kinship(bat, others[0]) is some(relation) { ", her {relation.name}" }
        </dd>
      </div>
    }
  </dl>
}
