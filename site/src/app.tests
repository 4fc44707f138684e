import json
import test_tabs { css, open_blank_tab, open_tab, wait }
import ./helpers { in_roost, let_them_go, lineup, open_saved, pass_night }
import ./rules/keeper
import ./rules/season { Season }

with test_tabs

test "the first night shows nine bats, two of them a portion short" {
  tab = open_tab("/")
  expect tab.count(css(".bat")) == 9
  expect tab.texts(css(".bat:has(.needed) .name")) == ["Bruma", "Dulce"]
  expect tab.count(css("[data-bat=bruma] .full")) == 2
  expect tab.count(css("[data-bat=alba] .full")) == 5
}

test "the roost fits a phone, where it stays put when a bat is picked, and a finger can drag" {
  tab = open_blank_tab()
  tab.add_touch_screen()
  tab.set_reduced_motion(true)
  tab.resize(360, 900)
  tab.visit("/")
  expect not tab.overflows_horizontally(css("html"))
  before = tab.bounding_box(css("#roost"))

  // Bruma is in the middle of the second row, and Greta is above her.
  tab.finger_down(css("#roost"), 226.0, 420.0)
  wait(1s)
  expect tab.bounding_box(css("#roost")) == before
  tab.finger_move(css("#roost"), 226.0, 170.0)
  tab.finger_up()
  expect tab.count(css("[data-gift=alba-bruma]")) == 1

  // A touch that's interrupted leaves her where she was.
  tab.finger_down(css("#roost"), 226.0, 170.0)
  wait(1s)
  tab.finger_move(css("#roost"), 226.0, 420.0)
  tab.cancel_touch()
  expect tab.count(css("[data-gift=alba-bruma]")) == 1
  tab.tap(in_roost(:bruma))
  tab.tap(in_roost(:haba))
  expect tab.count(css("[data-gift=alba-bruma]")) == 0
}

test "at 390 by 800, all nine bats are in view above the button, on every night and at every dawn" {
  set_time_limit(120s)
  tab = open_blank_tab()

  // A touch screen has larger buttons and text.
  if each(false, true) { tab.add_touch_screen() }
  tab.set_reduced_motion(true)
  tab.resize(390, 800)
  tab.store(:local, "season", json.encode(Season(each(1, 9))))
  tab.visit("/")
  for _ in 0..24 {
    button = tab.bounding_box(css(".desk .primary"))
    spots = tab.bounding_boxes(css(".bat .spot"))
    expect spots.size == 9 and spots.all(spot => spot.y >= 0.0 and spot.y + spot.height < button.y)
    tab.press_in(css(".desk .primary"), "enter")
  }
}

test "both of the last screens fit a phone" {
  tab = open_saved(keeper.play(1, false))
  tab.resize(360, 800)
  expect not tab.overflows_horizontally(css("html"))
  let_them_go(tab)
  expect not tab.overflows_horizontally(css("html"))
}

test "two tabs keep one season, and one supply of feed" {
  (first, second) = (open_tab("/"), open_tab("/"))
  first.click("Hand feed Bruma")
  second.click("Hand feed Dulce")
  second.click("Wait for dawn")
  expect first.is_visible("Feed: 4 left")
  expect first.texts(css(".entry")) == ["You gave Bruma 1 portion", "You gave Dulce 1 portion"]
}

test "a tab that missed the dawn can't spend the night again" {
  tab = open_tab("/")
  var elsewhere = Season(1)
  elsewhere.wait_for_dawn()
  tab.store(:local, "season", json.encode(elsewhere), is_heard: false)
  tab.click("Wait for dawn")
  expect tab.is_visible("On to night 2")
}

test "a damaged save gives a fresh season" {
  tab = open_blank_tab()
  tab.store(:local, "season", json.encode(Season(1)).replace("isla", "alba"))
  tab.visit("/")
  expect lineup(tab) == "AGEHBFCDI"
}

test "a keeper whose save was cut off is told that this is a fresh season" {
  tab = open_blank_tab()
  tab.store(:local, "season", json.encode(helpers.after_nights(7, 4)).first_bytes(60))
  tab.visit("/")
  expect tab.is_visible("Night 1: A dark night")
  expect tab.is_visible("Your saved season couldn't be read, so this is a fresh one.")
}

test "the game goes on when nothing can be saved" {
  tab = open_tab("/")
  tab.set_storage_full(true)
  pass_night(tab)
  expect tab.is_visible("Night 2: A dark night")
}

test "it also goes on past the last night that could be saved" {
  tab = open_saved(helpers.after_nights(1, 3))
  tab.set_storage_full(true)
  for _ in 0..2 { pass_night(tab) }
  expect tab.is_visible("Night 6: Full moon")
}

test "pressing things at random never breaks the page" {
  set_time_limit(180s)
  open_tab("/").run_random_steps(60)
  open_saved(keeper.play(2, false)).run_random_steps(40)
}
