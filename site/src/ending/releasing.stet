// The question before the release, and the verdict on the groups, which it repeats.
import ../confirming { FinalStep, is_agreed }
import ../game
import ../playing
import ../rules/bats { bat_count }
import ../rules/release { Groups, Site }
import ../words { names }

pub action ask_to_release() {
  skip if running

  :choosing(groups) = game.current.stage else return
  if await confirm_release(groups) { playing.release_groups(groups) }
}

// A claim in app.stet ties the groups that are released to the ones that this was given.
fn confirm_release(groups: Groups) -> Bool {
  lines =
    Site.all.map(site => "{site.label}: {names(groups.at(site).sorted_by(bat => bat.index()))}.")
  step = FinalStep {
    title: "Release these groups?",
    detail: "{lines.join("\n")}\n{verdict(groups, groups.safe_bats(game.bonds).size)}",
    accept: "Let them go",
    decline: "Not yet",
  }

  await is_agreed(step, :after_any_move)
}

pub fn verdict(groups: Groups, safe: Int) -> Text {
  if not groups.fit() { return "One site is overfull. Move a bat out of it." }
  best = game.could_be_safe.size
  count = "{safe} of {bat_count} would be safe."
  if safe < best {
    "{count} Another split would keep {best} safe."
  } else {
    "{count} No split does better."
  }
}
