import test_tabs { css, open_tab }
import ../helpers {
  after_nights, click_each, open_saved, put_save, reach_third_dawn, released, save_unheard,
  season_shown,
}

with test_tabs

test "the season's number is at the top at every stage" {
  tab = open_saved(after_nights(42, 11))
  for step in ["Wait for dawn", "Choose release groups", "Release them", "Let them go"] {
    expect season_shown(tab) == "Season 42"
    tab.click(step)
  }

  expect season_shown(tab) == "Season 42"
  click_each(tab, ["Start a new season", "On to the next season"])
  expect season_shown(tab) == "Season 43"
}

test "the number changes just when the season on the screen does" {
  tab = open_tab("/")
  expect season_shown(tab) == "Season 1"
  put_save(tab, released(7))
  expect season_shown(tab) == "Season 7"
  save_unheard(tab, after_nights(8, 5))
  expect season_shown(tab) == "Season 7" and tab.is_visible("Start a new season")
}

test "the feed goes down as it's used, and stays down" {
  tab = open_tab("/")
  expect tab.is_visible("Feed: 6 left")
  reach_third_dawn(tab)
  tab.click("On to night 4")
  expect tab.is_visible("Feed: 4 left") and tab.count(css(".feed .full")) == 4
  tab.click("Hand feed Haba")
  expect tab.is_visible("Feed: 3 left")
  tab.click("Take back from Haba")
  expect tab.is_visible("Feed: 4 left")
}

test "the calendar marks tonight, and opens an earlier dawn as it was" {
  tab = open_tab("/")
  reach_third_dawn(tab)
  expect tab.texts(css(".calendar [aria-current=true]")) == ["3"]
  expect tab.is_disabled("Night 6: Full moon, up to 4 failed hunts")
  tab.click("Read dawn 2")
  expect tab.texts(css("dialog .entry")) == ["Alba gave Eco 1 portion", "Fresa gave Haba 1 portion"]
  expect tab.texts(css("dialog .meaning")) == ["a first favor", "a first favor"]
  tab.click("Close")
  expect tab.count(css("dialog")) == 0
}
