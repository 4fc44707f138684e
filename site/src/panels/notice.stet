// What the keeper is told when the page couldn't open the saved season, or a link's.
import ../arriving
import ../attention
import ../lost_season
import ../rules/season { last_seed }

// The ids of the notices that are showing. A screen reader may miss an alert that's there as the
// page opens, so these also describe whatever has the focus then.
pub live showing: HtmlName? = match (lost_season.needs_notice, arriving.has_bad_link) {
  (true, true) => "lost-season bad-link"
  (true, false) => "lost-season"
  (false, true) => "bad-link"
  (false, false) => none
}

pub view Notices() {
  if lost_season.needs_notice {
    <Notice id="lost-season" on.dismiss={lost_season.dismiss()}>
      "Your saved season couldn't be read, so this is a fresh one."
    </Notice>
  }
  if arriving.has_bad_link {
    <Notice id="bad-link" on.dismiss={arriving.forget_bad_link()}>
      "That link has no season. They go from 1 to {last_seed}."
    </Notice>
  }
}

view Notice(id: HtmlName, children: view(), on.dismiss) {
  fn dismiss() {
    on.dismiss()
    attention.turn_to_heading()
  }

  <div class="notice alert warning">
    <p id={id} role="alert">children()</p>
    <button class="small" aria-describedby={id} on.click={dismiss()}>"Dismiss"</button>
  </div>
}
