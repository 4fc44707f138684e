// A save can fail, and the keeper plays on. None of her moves may go missing without a warning.
import json
import test_tabs { BrowserTab, css, open_tab }
import ./helpers { after_nights, lineup, open_saved, pass_night, saved_in, swap }

with test_tabs

const warning = "Your changes couldn't be saved on this device."

fn is_warning(tab: BrowserTab) -> Bool { tab.screen().contains(warning) }

fn dismiss_warning(tab: BrowserTab) { tab.click(css("#notices button", text: "Dismiss")) }

// Season 7 is saved at night 5 and shown at dawn 5. The warning has gone, and there's room again.
fn open_unsaved() -> BrowserTab {
  tab = open_saved(after_nights(7, 4))
  tab.set_storage_full(true)
  tab.click("Wait for dawn")
  expect is_warning(tab)
  dismiss_warning(tab)
  tab.set_storage_full(false)
  expect not is_warning(tab) and saved_in(tab) == after_nights(7, 4)
  tab
}

test "another tab's move stands over an unsaved dawn, and what's played afterward is saved" {
  set_time_limit(120s)
  tab = open_unsaved()
  var swapped = after_nights(7, 4)
  swapped.swap(:alba, :isla)
  is_frozen = each(false, true)
  if is_frozen {
    tab.store(:local, "season", json.encode(swapped), is_heard: false)
    tab.click("On to night 6")
  } else {
    second = open_tab("/")
    swap(second, :alba, :isla)
    second.close()
  }

  expect tab.is_visible("Night 5: Moonlight") and lineup(tab) == "IGEHBFCDA"
  expect saved_in(tab) == swapped
  for _ in 4..12 { pass_night(tab) }
  tab.click("Release them")
  report = tab.screen()
  tab.reload()
  expect tab.screen() == report and tab.is_visible("Start a new season")
}

test "with no other tab, the next move saves the unsaved dawn, and a later failure warns again" {
  tab = open_unsaved()
  tab.click("On to night 6")
  if each(false, true) { tab.reload() }
  expect tab.is_visible("Night 6: Full moon") and saved_in(tab) == after_nights(7, 5)
  expect not is_warning(tab)
  tab.set_storage_full(true)
  tab.click("Wait for dawn")
  expect is_warning(tab)
}
