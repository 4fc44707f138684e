// An earlier dawn, read in a small window.
import json
import test_tabs { BrowserTab, css, open_blank_tab, wait }
import ../helpers { after_nights }
import ../rules/season { Season }

with test_tabs

fn open_on(width: Int, height: Int, played: Season, has_touch: Bool = false) -> BrowserTab {
  tab = open_blank_tab()
  if has_touch { tab.add_touch_screen() }
  tab.set_reduced_motion(true)
  tab.resize(width, height)
  tab.store(:local, "season", json.encode(played))
  tab.visit("/")
  tab
}

fn at_last_dawn() -> Season {
  var last = after_nights(1, 11)
  last.wait_for_dawn()
  last
}

fn is_in_view(tab: BrowserTab, target: Str) -> Bool {
  (box, frame) = (tab.bounding_box(target), tab.bounding_box(css("dialog")))
  box.x >= frame.x
    and box.x + box.width <= frame.x + frame.width
    and box.y >= frame.y
    and box.y + box.height <= frame.y + frame.height
}

test "on a phone's side, dawn 4 opens at its heading and its first gift" {
  tab = open_on(844, 390, at_last_dawn())
  tab.click("Read dawn 4")
  expect is_in_view(tab, css("dialog h2", text: "Dawn 4"))
  expect is_in_view(tab, css("dialog .entry", text: "Eco gave Alba 1 portion"))
}

test "at 320 wide, the whole of dawn 6's longest row can be read" {
  tab = open_on(320, 568, at_last_dawn())
  tab.click("Read dawn 6")
  tab.scroll_by(css("dialog"), 0.0, 2000.0)
  wait(1s)
  expect is_in_view(
    tab,
    css("dialog .entry", text: "Isla was left hungry, and was taken into care"),
  )
}
