// A bad link. The notice of a lost season is tried in lost_season.tests.
import test_tabs { BrowserTab, css, open_tab, role, wait }
import ../helpers {
  after_nights, all_together, at_dawn, click_each, in_roost, open_on, open_saved, open_text,
  released, saved_in, saved_text, season_shown, swap,
}

with test_tabs

const bad_link = "That link has no season. They go from 1 to 9999."

fn has_notice(tab: BrowserTab) -> Bool { tab.texts(role(:alert)).has(bad_link) }

test "a bad link opens the saved season under a notice, which the first move ends" {
  set_time_limit(240s)
  number = each("0", "10000", "-3", "4.5", "bat", "", "99999999999999999999", "+42", "%ff", "4\\")
  tab = open_saved(all_together(10, 5))
  save = saved_text(tab)
  tab.visit("/?season={number}")
  expect has_notice(tab) and tab.address() == "/" and saved_text(tab) == save
  expect season_shown(tab) == "Season 10" and tab.is_visible("Night 5: Moonlight")
  expect tab.count(css(".gap.closed")) == 2 and tab.count(css("dialog")) == 0
  swap(tab, :alba, :isla)
  expect not has_notice(tab)
  tab.reload()
  expect not has_notice(tab)
}

test "with nothing saved, it opens season 1 and saves nothing" {
  tab = open_tab("/?season=bat")
  expect has_notice(tab) and season_shown(tab) == "Season 1" and saved_in(tab) is none
}

test "the notice outlasts time and looking around, but not a move in another tab" {
  tab = open_tab("/?season=bat")
  wait(10m)
  click_each(tab, ["Guide", "Back to the bats", "Start over", "Cancel"])
  click_each(tab, ["Show me how Bruma could reach tomorrow", "Not now"])
  for _ in 0..2 { tab.click(in_roost(:alba)) }
  expect has_notice(tab)
  open_tab("/").click("Hand feed Bruma")
  expect not has_notice(tab)
}

test "at every stage it's in view, is read out with the focus, and leaves that on the heading" {
  set_time_limit(180s)
  played = each(after_nights(10, 4), at_dawn(10, 1), after_nights(10, 12), released(10))
  (width, height) = each((390, 800), (844, 390), (1280, 800))
  tab = open_on(width, height, played, address: "/?season=0", has_motion: true)
  box = tab.bounding_box(css(".notice"))
  expect box.y >= 0.0 and box.y + box.height <= tab.bounding_box(css(".masthead")).y
  expect not tab.overflows_horizontally(css("html"))
  description = tab.attribute(css(":focus"), "aria-describedby") else ""
  expect tab.texts(css("[id=\"{description}\"]")) == [bad_link]

  tab.press_in("Dismiss", "enter")
  expect not has_notice(tab) and tab.is_focused(css("h2#heading")) and saved_in(tab) == played
}

test "a bad link and a lost season are both told, and dismissed one at a time" {
  tab = open_text("damaged", address: "/?season=bat")
  lost = "Your saved season couldn't be read, so this is a fresh one."
  expect tab.texts(css(".notice p")) == [lost, bad_link]
  expect tab.attribute(css(":focus"), "aria-describedby") == "lost-season bad-link"
  (dismissed, left) = each(("bad-link", lost), ("lost-season", bad_link))
  tab.click(css("#{dismissed} + button"))
  expect tab.texts(css(".notice p")) == [left] and saved_text(tab) == "damaged"
}
