// Every way to change the season. Each is saved at once.
import ./fleeting
import ./rules/bats { Bat }
import ./rules/links
import ./rules/perches { Gap, Perch, perch_count }
import ./rules/plans { Plan }
import ./rules/release { Groups, Site }
import ./rules/season { Season, Seed }
import ./saving

// If this tab has fallen behind another, the move is dropped, and this returns false.
fn play(move: pure fn(edit Season)) -> ignorable Bool {
  fleeting.note_move()
  saving.change(move)
}

pub fn swap(bat: Bat, other: Bat) { play(it => it.swap(bat, other)) }

pub fn set_gap(gap: Gap, is_closed: Bool) { play(it => it.set_gap(gap, is_closed)) }

// A perch joins the neighbor that it's pulled toward, and leaves the one behind it.
pub fn slide(perch: Perch, is_forward: Bool) {
  play(it => {
    if perch > 0 { it.set_gap(perch - 1, not is_forward) }
    if perch < perch_count - 1 { it.set_gap(perch, is_forward) }
  })
}

pub fn hand_feed(bat: Bat) { play(it => it.hand_feed(bat)) }

pub fn take_back_feed(bat: Bat) { play(it => it.take_back_feed(bat)) }

pub fn wait_for_dawn() { play(it => it.wait_for_dawn()) }

pub fn leave_dawn() { play(it => it.leave_dawn()) }

pub fn regroup(bat: Bat, site: Site, position: Size) { play(it => it.regroup(bat, site, position)) }

pub fn release_groups(groups: Groups) {
  play(it => if it.stage == :choosing(groups) { it.release() })
}

// These two return false if the tab had fallen behind.
pub fn carry_out(plan: Plan) -> Bool { play(it => plan.carry_out(edit it)) }

pub fn undo(plan: Plan) -> Bool { play(it => plan.undo(edit it)) }

// Begins the same season again.
pub fn retry() { play(it => it = Season(it.seed)) }

// Each season has its own run of luck.
pub fn begin_next_season() { play(it => it = it.next()) }

// Begins a link's season, whatever has been played of this one.
pub fn leave_for(seed: Seed) { play(it => it = Season(seed)) }

// This saves, but it isn't the keeper's move. So a link to the season that's standing in leaves the
// unreadable save alone.
pub fn follow_link(seed: Seed) {
  if saving.is_standing_in and seed == saving.shown.seed { return }
  saving.change(it => links.follow(edit it, seed))
}
