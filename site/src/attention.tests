// What the keeper was looking at mustn't outlast the part of the season that it belonged to.
import json
import test_tabs { BrowserTab, css, open_tab }
import ./helpers { after_nights, in_roost, open_saved, released }
import ./rules/season { Season }

with test_tabs

test "a dawn that another tab erased doesn't open by itself when it comes again" {
  (first, second) = (open_tab("/"), open_tab("/"))
  first.click("Wait for dawn")
  first.click("Read dawn 1")
  expect first.count(css("dialog")) == 1
  second.click("Start over")
  second.click("Back to night 1")
  first.click("Wait for dawn")
  expect first.count(css("dialog")) == 0
}

test "a bat who was under the pointer at the last dawn doesn't hide the next season's goal" {
  var last = after_nights(1, 11)
  last.wait_for_dawn()
  tab = open_saved(last)
  tab.hover(in_roost(:eco))
  expect tab.texts(css(".detail h3")) == ["Eco"]
  tab.press_in("Choose release groups", "enter")
  for label in ["Release them", "Start a new season", "On to the next season"] { tab.click(label) }
  expect tab.texts(css(".detail h3")) == ["0 of 9 ready for a bad night"]
}
