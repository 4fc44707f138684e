import json
import test_tabs { css, open_tab, wait }
import ./helpers { after_nights, in_roost, let_them_go, lineup, open_on, open_saved, open_text, pass_night, save_unheard }
import ./rules/keeper
import ./rules/season { Season }

with test_tabs

test "the first night shows nine bats, two of them a portion short" {
  tab = open_tab("/")
  expect tab.count(css(".bat")) == 9
  expect tab.texts(css(".bat:has(.needed) .name")) == ["Bruma", "Dulce"]
  expect tab.count(css("[data-bat=bruma] .full")) == 2
  expect tab.count(css("[data-bat=alba] .full")) == 5
}

test "the roost fits a phone, where it stays put when a bat is picked, and a finger can drag" {
  tab = open_on(360, 900, none, has_touch: true)
  expect not tab.overflows_horizontally(css("html"))
  before = tab.bounding_box(css("#roost"))

  // Bruma is in the middle of the second row, and Greta is above her.
  tab.finger_down(css("#roost"), 226.0, 420.0)
  wait(1s)
  expect tab.bounding_box(css("#roost")) == before
  tab.finger_move(css("#roost"), 226.0, 170.0)
  tab.finger_up()
  expect tab.count(css("[data-gift=alba-bruma]")) == 1

  // A touch that's interrupted leaves her where she was.
  tab.finger_down(css("#roost"), 226.0, 170.0)
  wait(1s)
  tab.finger_move(css("#roost"), 226.0, 420.0)
  tab.cancel_touch()
  expect tab.count(css("[data-gift=alba-bruma]")) == 1
  tab.tap(in_roost(:bruma))
  tab.tap(in_roost(:haba))
  expect tab.count(css("[data-gift=alba-bruma]")) == 0
}

test "at 390 by 800, all nine bats are in view above the button, on every night and at every dawn" {
  set_time_limit(120s)

  // A touch screen has larger buttons and text.
  tab = open_on(390, 800, Season(each(1, 9)), has_touch: each(false, true))
  for _ in 0..24 {
    button = tab.bounding_box(css(".desk .primary"))
    spots = tab.bounding_boxes(css(".bat .spot"))
    expect spots.size == 9 and spots.all(spot => spot.y >= 0.0 and spot.y + spot.height < button.y)
    tab.press_in(css(".desk .primary"), "enter")
  }
}

test "both of the last screens fit a phone" {
  tab = open_saved(keeper.play(1, false))
  tab.resize(360, 800)
  expect not tab.overflows_horizontally(css("html"))
  let_them_go(tab)
  expect not tab.overflows_horizontally(css("html"))
}

test "two tabs keep one season, and one supply of feed" {
  (first, second) = (open_tab("/"), open_tab("/"))
  first.click("Hand feed Bruma")
  second.click("Hand feed Dulce")
  second.click("Wait for dawn")
  expect first.is_visible("Feed: 4 left")
  expect first.texts(css(".entry")) == ["You gave Bruma 1 portion", "You gave Dulce 1 portion"]
}

test "a tab that missed the dawn can't spend the night again" {
  tab = open_tab("/")
  var elsewhere = Season(1)
  elsewhere.wait_for_dawn()
  save_unheard(tab, elsewhere)
  tab.click("Wait for dawn")
  expect tab.is_visible("On to night 2")
}

test "a damaged save gives a fresh season" {
  tab = open_text(json.encode(Season(1)).replace("isla", "alba"))
  expect lineup(tab) == "AGEHBFCDI"
}

test "a keeper whose save was cut off is told that this is a fresh season" {
  tab = open_text(json.encode(after_nights(7, 4)).first_bytes(60))
  expect tab.is_visible("Night 1: A dark night")
  expect tab.is_visible("Your saved season couldn't be read, so this is a fresh one.")
}

test "the game goes on when nothing can be saved" {
  tab = open_tab("/")
  tab.set_storage_full(true)
  pass_night(tab)
  expect tab.is_visible("Night 2: A dark night")
}

test "it also goes on past the last night that could be saved" {
  tab = open_saved(after_nights(1, 3))
  tab.set_storage_full(true)
  for _ in 0..2 { pass_night(tab) }
  expect tab.is_visible("Night 6: Full moon")
}

test "pressing things at random never breaks the page" {
  set_time_limit(180s)
  open_tab("/").run_random_steps(60)
  open_saved(keeper.play(2, false)).run_random_steps(40)
}
