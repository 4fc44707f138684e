// The end of the season: how the keeper did, and how each group fares in the wild.
import browser
import icons { Icon }
import router
import ../game
import ../panels/notice
import ../rules/bats { Bat, bat_count }
import ../rules/links
import ../rules/release { Groups, Site }
import ../rules/roost { feed_supply }
import ../starting_over
import ../words { names_then }
import ./records { Records }
import ./wild { Wild }

pub view Report(groups: Groups) {
  live safe = groups.safe_bats(game.bonds)
  live at_risk = Bat.all.filter(bat => not @safe.has(bat))

  <main class="report">
    <header class="panel">
      <h2 id="heading" tabindex="-1" aria-describedby={notice.showing} autofocus>
        if @at_risk.is_empty() {
          "One bad night leaves nobody out"
        } else {
          "{@safe.size} of {bat_count} can weather a bad night"
        }
      </h2>
      <p class="summary">
        "They left with {game.bonds.friendship_count().with_noun("friendship", "friendships")}. "
        if @at_risk.is_empty() {
          "Whichever two of a group come home two portions short, the others will feed them."
        } else {
          "{names_then(@at_risk, "needs", "need")} more friends close by."
        }
      </p>
      <Honors safe={@safe.size}/>
      <div class="again">
        <button class="primary" on.click={await starting_over.ask_for_next_season()}>
          "Start a new season"
        </button>
        <button on.click={await starting_over.ask_to_retry()}>"Try this one again"</button>
      </div>
      <Link/>
    </header>
    for site in Site.all {
      <Wild key={copy groups.at(site)} site={site} group={groups.at(site)} bonds={game.bonds}/>
    }
    <Records dawns={game.past_dawns}/>
  </main>
}

view Link() {
  var origin = window.origin

  <p class="share">
    <span>"To give another keeper the same luck, send this link:"</span>
    <code>{links.to_season("{@origin}{router.url}", game.current.seed)}</code>
  </p>
}

view Honors(safe: Int) {
  live stays = game.past_dawns.sum(dawn => dawn.roost.in_care.size)
  live feed = game.dawn.roost.feed
  live is_thrifty = 2 * @feed >= feed_supply

  <ul class="honors">
    <Honor title="Nobody left out" is_won={safe == bat_count}>
      "{safe} of {bat_count} are safe"
    </Honor>
    <Honor title="Nobody in care" is_won={@stays == 0}>
      "{@stays.with_noun("stay", "stays")} in care"
    </Honor>
    <Honor title="Half the feed to spare" is_won={@is_thrifty and @stays == 0}>
      "{@feed} of {feed_supply} portions left"
      if @is_thrifty and @stays > 0 { ", but bats went without" }
    </Honor>
  </ul>
}

view Honor(title: Str, is_won: Bool, children: view()) {
  <li class.won={is_won}>
    <Icon name={icons.star}/>
    <div>
      <b>{title}</b>
      <span class="sr-only">
        if is_won { "Won" } else { "Not won" }
      </span>
      <p>children()</p>
    </div>
  </li>
}
