// A tab that was frozen, or that the keeper came Back to, hasn't heard what other tabs have saved.
import json
import test_tabs { BrowserTab, open_tab }
import ./helpers { after_nights, open_saved, released, saved_in }

with test_tabs

fn save_unheard(tab: BrowserTab, newer: Season) {
  tab.store(:local, "season", json.encode(newer), is_heard: false)
}

test "a tab that's behind doesn't end a night that the keeper hasn't seen" {
  tab = open_tab("/")
  save_unheard(tab, after_nights(1, 5))
  tab.click("Wait for dawn")
  expect saved_in(tab) == after_nights(1, 5) and tab.is_visible("Night 6: Full moon")

  // It has caught up now.
  tab.click("Wait for dawn")
  expect tab.is_visible("On to night 7")
}

test "an old report doesn't erase the season that has been started since" {
  tab = open_saved(released(1))
  save_unheard(tab, after_nights(2, 5))
  tab.click("Start a new season")
  expect saved_in(tab) == after_nights(2, 5) and tab.is_visible("Night 6: Full moon")
}
