import test_tabs { css, open_tab }
import ./helpers { click_each, in_roost, lineup, open_saved, reach_third_dawn, released, saved_in }

with test_tabs

test "starting over needs a yes" {
  tab = open_tab("/")
  reach_third_dawn(tab)
  click_each(tab, ["Start over", "Cancel"])
  expect tab.is_visible("On to night 4")
  click_each(tab, ["Start over", "Back to night 1"])
  expect tab.is_visible("Night 1: A dark night") and tab.is_visible("Feed: 6 left")
  expect lineup(tab) == "AGEHBFCDI"
}

test "starting over puts a picked bat down, even on the first night" {
  tab = open_tab("/")
  tab.click(in_roost(:eco))
  expect tab.count(css(".bat[aria-pressed=true]")) == 1
  click_each(tab, ["Start over", "Back to night 1"])
  expect tab.count(css(".bat[aria-pressed=true]")) == 0
}

test "leaving the report needs a yes" {
  tab = open_saved(released(1))
  tab.click(each("Start a new season", "Try this one again"))
  expect saved_in(tab) == released(1)
  tab.click("Cancel")
  expect saved_in(tab) == released(1) and tab.is_visible("2 of 9 can weather a bad night")
}
