// The screen on which the keeper sorts the bats into two release groups.
import icons { Icon }
import extra/sortable
import ../art/bat { Portrait }
import ../art/web { Web }
import ../game
import ../panels/answer { Answers, ShowMeHow }
import ../panels/notice
import ../playing
import ../rules/bats { Bat, bat_count }
import ../rules/regrouping { destination }
import ../rules/release { Groups, Site, site_room, weak_spot }
import ../words { names, names_then }
import ./releasing { verdict }

pub view Choosing(groups: Groups) {
  live safe = groups.safe_bats(game.bonds)
  var board_key = 0

  // A board can't be told to let go of a bat, so it's replaced by a new one.
  fn put_lifted_bat_back() { @board_key += 1 }

  // This takes the focus if a button that had it is removed, or moves from under a double click.
  <main class="choosing" tabindex="-1">
    <header class="panel">
      <div class="summary">
        <h2 id="heading" tabindex="-1" aria-describedby={notice.showing} autofocus>
          "Who goes with whom?"
        </h2>
        <p class="muted">
          "Drag the bats between the two sites. Each needs family or friends who'd feed her, even if one more of her group went hungry too."
        </p>
        if not game.dawn.roost.in_care.is_empty() {
          <p class="muted">
            "{names_then(game.dawn.roost.in_care, "has", "have")} been nursed back to health, and can travel."
          </p>
        }
        <div class="outlook">
          <p class="verdict" role="status">{verdict(groups, @safe.size)}</p>
          if not groups.fit() or @safe.size < game.could_be_safe.size {
            <ShowMeHow question={:best_split}/>
          }
        </div>
        <Answers/>
      </div>

      // Closing the advice can bring this under a double click, which mustn't leave the focus here.
      <button
        class="primary"
        disabled={not groups.fit()}
        on.mousedown={event.prevent_default()}
        on.click={
          put_lifted_bat_back()
          releasing.ask_to_release()
        }
      >
        "Release them"
      </button>
    </header>

    <Sites key={@board_key} groups={groups}/>
    <figure class="panel ring">
      // The ring runs down the well's side, and back up the fig's.
      <Web
        ring={groups.at(:well) + groups.at(:fig).reversed()}
        bonds={game.bonds.after_journey()}
        safe={@safe}
        leaving={groups.at(:well)}
      />
      <figcaption>
        "Only family and friendship survive the journey. The faint threads are those that this split would cut."
      </figcaption>
    </figure>
  </main>
}

view Sites(groups: Groups) {
  live lists = Site.all.map(site => copy groups.at(site))
  live board = sortable.board(
    @lists,
    bat => bat.index(),
    bat => bat.label,
    on.move: playing.regroup(Bat.all[value.id], Site.all[value.to.list], value.to.index),
  )

  for at, site in Site.all key site {
    group = groups.at(site)
    <section class="panel site" data-site={site.name}>
      <header>
        <h3>{site.label}</h3>
        <p class="room" class.overfull={group.size > site_room}>
          "{group.size.with_noun("bat", "bats")}, with room for {site_room}"
        </p>
      </header>
      <div class="members">
        <sortable.Column board={@board} index={at} label={site.label}>
          view row(bat) { <Member bat={bat} site={site} groups={groups}/> }
        </sortable.Column>
      </div>
    </section>
  }
}

view Member(bat: Bat, site: Site, groups: Groups) {
  live elsewhere = destination(groups, bat)
  live allies = game.bonds.allies(bat)
  live parted = @allies.filter(ally => groups.at(@elsewhere).has(ally))
  live weakness = weak_spot(game.bonds, groups.at(site), bat)

  <div class="member" class.at-risk={@weakness is not none} data-member={bat.name}>
    <Portrait bat={bat} mood={if @weakness is none { :content } else { :hungry }}/>
    <div>
      <p>
        <b>{bat.label}</b>
        " "
        <span class="standing">
          match @weakness {
            none => "is safe"
            some(other) if other == bat => "has nobody here to feed her"
            some(other) => "goes unfed if {other.label} misses too"
          }
        </span>
      </p>
      <p class="muted">
        "Can count on {names(@allies.filter(ally => groups.at(site).has(ally)))}."
        if not @parted.is_empty() { " Parted from {names(@parted)}." }
      </p>
    </div>
    <button
      class="ghost icon"
      id="move-{bat.name}"
      aria-label="Move {bat.label} to the other site"
      on.click={
        playing.regroup(bat, @elsewhere, bat_count)
        Window.focus("move-{bat.name}")
      }
    >
      <Icon name={icons.arrow_left_right}/>
    </button>
  </div>
}
