// The save, which every tab shares, and how this tab keeps in step with it when saving fails.
import json
import storage
import ./fleeting
import ./rules/season { Season }

const save_key = "season"

live slot =
  storage.slot(save_key, Season(1), from_text: read_save, on.outside_change: fleeting.note_move())

// The season on the screen. It's ahead of the save if the last one failed.
pub live shown = @slot.value

// Whether a fresh season is standing in for a save that can't be read. The first change ends that,
// even if it can't be saved.
pub live is_standing_in = @slot.is_unreadable and @slot.found is none

// What another tab has saved stands, even over moves that this one couldn't save, and a tab that
// was frozen hasn't heard of it. So a change is made only if the newest season is the one on the
// screen. Otherwise the page just catches up, and this returns false.
pub fn change(make_change: pure fn(edit Season)) -> ignorable Bool {
  on_screen = @shown
  @slot.read_again()
  var newest = saved_since_failure() else copy @shown
  is_up_to_date = newest == on_screen
  if is_up_to_date { make_change(edit newest) }
  save(newest)
  is_up_to_date
}

// Every save lists its past nights. If damage has taken that list's name, the save would otherwise
// pass for one on its first night.
fn read_save(text: Str) -> Season? {
  if text.contains("\"past\"") { json.try_decode<Season>(text) } else { none }
}

// The rest of this file works around the slot.

// The slot stops following other tabs while its own save has failed, so then the page does that, by
// comparing the saved text with what was there at its last try.
var text_at_last_save: Text? = none

live other_tabs =
  storage.watch(save_key, on.outside_change: if saved_since_failure() is not none { catch_up() })

fn saved_since_failure() -> Season? {
  text = try Storage.get(:local, save_key)
  if @slot.has_failed and text != @text_at_last_save { read_save(text) } else { none }
}

// A change that does nothing is enough to take the other tab's season.
fn catch_up() {
  fleeting.note_move()
  change(_ => {})
}

// This goes by the slot's `set`, since after a failure its `change` goes on failing if the saved
// text has changed.
fn save(newest: Season) {
  // The slot skips a save that changes nothing, even over text that can't be read. There's no
  // season there to lose, so a different one goes first.
  if @slot.is_unreadable and newest == @shown { @slot.set(newest.next()) }
  @slot.set(newest)
  @text_at_last_save = Storage.get(:local, save_key)
}
