// What the keeper was looking at mustn't outlast the part of the season that it belonged to.
import test_tabs { BrowserTab, css, open_tab }
import ./helpers {
  after_nights, at_dawn, click_each, in_roost, lineup, open_saved, pass_night, put_save, released,
}
import ./rules/season { Season }

with test_tabs

test "a dawn that another tab erased doesn't open by itself when it comes again" {
  (first, second) = (open_tab("/"), open_tab("/"))
  first.click("Wait for dawn")
  first.click("Read dawn 1")
  expect first.count(css("dialog")) == 1
  click_each(second, ["Start over", "Back to night 1"])
  first.click("Wait for dawn")
  expect first.count(css("dialog")) == 0
}

test "a bat who was under the pointer at the last dawn doesn't hide the next season's goal" {
  tab = open_saved(at_dawn(1, 12))
  tab.hover(in_roost(:eco))
  expect tab.texts(css(".detail h3")) == ["Eco"]
  tab.press_in("Choose release groups", "enter")
  click_each(tab, ["Release them", "Let them go", "Start a new season", "On to the next season"])
  expect tab.texts(css(".detail h3")) == ["0 of 9 ready for a bad night"]
}

type Interest = picked | pointed_at | old_dawn | bad_night

// Alba and Isla have traded sites.
fn released_otherwise() -> Season {
  var other = after_nights(1, 12)
  other.regroup(:alba, :well, 0)
  other.regroup(:isla, :fig, 0)
  other.release()
  other
}

fn take_interest(interest: Interest) -> BrowserTab {
  tab = open_saved(if interest == :bad_night { released(1) } else { after_nights(1, 2) })
  match interest {
    :picked => tab.press_in(in_roost(:eco), "enter")
    :pointed_at => tab.hover(in_roost(:eco))
    :old_dawn => tab.click("Read dawn 2")
    :bad_night => tab.click("Give Isla a bad night")
  }

  tab
}

test "once another tab has moved on, the page shows just what a reload would" {
  set_time_limit(120s)
  tab = take_interest(each(Interest.all))
  moves_on = [released_otherwise(), Season(2), after_nights(2, 2)]
  for newer in moves_on[..each(1, 3)] { put_save(tab, newer) }

  expect tab.screen() == open_tab("/").screen()
}

test "a move within the night doesn't put a picked bat down" {
  tab = open_saved(after_nights(1, 1))
  tab.press_in(in_roost(:eco), "enter")
  tab.click("Hand feed Haba")
  expect tab.is_visible("Choose a bat to trade places with Eco.")
}

test "a bat who was picked before dawn isn't swapped by the next night's first press" {
  tab = open_tab("/")
  tab.click(in_roost(:alba))
  expect tab.is_visible("Choose a bat to trade places with Alba.")
  pass_night(tab)
  tab.click(in_roost(:isla))
  expect lineup(tab) == "AGEHBFCDI"
}
