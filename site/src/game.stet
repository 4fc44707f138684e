// The season that's being played, which is saved in the browser after every move.
import json
import storage
import ./fleeting
import ./rules/bats { Bat }
import ./rules/links
import ./rules/perches { Gap, Perch, perch_count }
import ./rules/plans { Plan }
import ./rules/release { Groups, Site }
import ./rules/season { Season, Seed }

const save_key = "season"

live saved =
  storage.slot(save_key, Season(1), from_text: read_save, on.outside_change: fleeting.note_move())

// Every save lists its past nights. If damage has taken that list's name, the save would otherwise
// pass for one on its first night.
fn read_save(text: Str) -> Season? {
  if text.contains("\"past\"") { json.try_decode<Season>(text) } else { none }
}

pub live current = @saved.value

// Whether a fresh season is standing in for a save that can't be read. The first move ends that,
// even if it can't be saved.
pub live is_standing_in = @saved.is_unreadable and @saved.found is none

// The dawn that has just come, or during a night, the one that's coming.
pub live dawn = @current.latest_dawn()

pub live past_dawns = season.replay(@current.seed, @current.past)

pub live is_night = @current.stage is :night
pub live night_number = @current.night_number()

// The bellies and the bonds as they stand now.
pub live bellies = if @is_night { @dawn.night.bellies } else { @dawn.roost.bellies }
pub live bonds = if @is_night { @dawn.night.bonds } else { @dawn.roost.bonds }

// The bats whom the best choice of groups would keep safe, if they were released now.
pub live could_be_safe = release.best_groups(@bonds).safe_bats(@bonds)

// The slot stops following other tabs while its own save has failed, so then the page does that, by
// comparing the saved text with what was there at its last try.
var text_at_last_save: Text? = none

// A move that does nothing is enough to catch up.
live other_tabs = storage.watch(
  save_key,
  on.outside_change: if saved_since_failure() is not none {
    play(_ => {})
  },
)

fn saved_since_failure() -> Season? {
  text = try Storage.get(:local, save_key)
  if @saved.has_failed and text != @text_at_last_save { read_save(text) } else { none }
}

// What another tab has saved stands, even over moves that this one couldn't save, and a tab that
// was frozen hasn't heard of it. So a move is made only if the newest season is the one on the
// screen, and otherwise the page just catches up.
fn change(move: pure fn(edit Season)) -> ignorable Bool {
  shown = @current
  @saved.read_again()
  var newest = saved_since_failure() else copy @current
  is_up_to_date = newest == shown
  if is_up_to_date { move(edit newest) }
  save(newest)
  is_up_to_date
}

// This goes by `set`, since after a failure `change` goes on failing if the saved text has changed.
fn save(newest: Season) {
  // The slot skips a save that changes nothing, even over text that can't be read. There's no
  // season there to lose, so a different one goes first.
  if @saved.is_unreadable and newest == @current { @saved.set(newest.next()) }
  @saved.set(newest)
  @text_at_last_save = Storage.get(:local, save_key)
}

fn play(move: pure fn(edit Season)) -> ignorable Bool {
  fleeting.note_move()
  change(move)
}

pub fn swap(bat: Bat, other: Bat) { play(it => it.swap(bat, other)) }

pub fn set_gap(gap: Gap, is_closed: Bool) { play(it => it.set_gap(gap, is_closed)) }

// A perch joins the neighbor that it's pulled toward, and leaves the one behind it.
pub fn slide(perch: Perch, is_forward: Bool) {
  play(it => {
    if perch > 0 { it.set_gap(perch - 1, not is_forward) }
    if perch < perch_count - 1 { it.set_gap(perch, is_forward) }
  })
}

pub fn hand_feed(bat: Bat) { play(it => it.hand_feed(bat)) }

pub fn take_back_feed(bat: Bat) { play(it => it.take_back_feed(bat)) }

pub fn wait_for_dawn() { play(it => it.wait_for_dawn()) }

pub fn leave_dawn() { play(it => it.leave_dawn()) }

pub fn regroup(bat: Bat, site: Site, position: Size) { play(it => it.regroup(bat, site, position)) }

pub fn release_groups(groups: Groups) {
  play(it => if it.stage == :choosing(groups) { it.release() })
}

// These two return false if the tab had fallen behind.
pub fn carry_out(plan: Plan) -> Bool { play(it => plan.carry_out(edit it)) }

pub fn undo(plan: Plan) -> Bool { play(it => plan.undo(edit it)) }

// This saves, but it isn't the keeper's move. So a link to the season that's standing in leaves the
// unreadable save alone.
pub fn follow_link(seed: Seed) {
  if @is_standing_in and seed == @current.seed { return }
  change(it => links.follow(edit it, seed))
}

// Begins the same season again.
pub fn retry() { play(it => it = Season(it.seed)) }

// Each season has its own run of luck.
pub fn begin_next_season() { play(it => it = it.next()) }

// Begins a link's season, whatever has been played of this one.
pub fn leave_for(seed: Seed) { play(it => it = Season(seed)) }
