import test_tabs { css, open_tab }
import ../helpers { lineup, pass_night, swap }

with test_tabs

test "a night has its lesson or its news, and says who is in care" {
  tab = open_tab("/")
  tab.click("Wait for dawn")
  tab.click("On to night 2")
  expect tab.has_text(css(".news"), "widen the circle. Bruma is in care tonight.")
  for _ in 0..3 { pass_night(tab) }
  expect tab.is_visible("Alba, Bruma and Canela found no meal. Haba is in care tonight.")
}

test "a double click doesn't skip the dawn, and nobody can be moved then" {
  tab = open_tab("/")
  tab.double_click("Wait for dawn")
  expect tab.is_focused("On to night 2")
  swap(tab, :alba, :isla)
  expect lineup(tab) == "AGEHBFCDI"
}

test "the keys go on from a dawn, but it takes a Tab to end the next night" {
  tab = open_tab("/")
  tab.click("Wait for dawn")
  expect tab.is_focused("On to night 2")
  for _ in 0..2 { tab.press("enter") }
  expect tab.is_focused(css("h2", text: "Night 2: A dark night"))
  for key in ["tab", "enter"] { tab.press(key) }
  expect tab.is_visible("Dawn 2: Who gave what to whom") and tab.is_focused("On to night 3")
}
