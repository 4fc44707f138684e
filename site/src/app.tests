// The page as a whole: that it plays as README.md says, fits small windows and never breaks.
import test_tabs { css, open_tab }
import ./helpers { after_nights, is_in_view, let_them_go, open_on, open_saved, swap, whole_window }
import ./rules/keeper
import ./rules/season { Season }

with test_tabs

test "the first night goes as README.md shows" {
  tab = open_tab("/")
  expect tab.texts(css(".case h3")) == ["Bruma needs 1", "Dulce needs 1"]
  expect tab.texts(css("[data-case=bruma] .hint")) == ["Alba would share, but can't reach her."]
  swap(tab, :bruma, :greta)
  expect tab.texts(css("[data-case=bruma] .outlook")) == ["She'll reach tomorrow"]
  tab.click("Wait for dawn")
  expect tab.texts(css(".entry")) == ["Alba gave Bruma 1 portion", "Canela gave Dulce 1 portion"]
  tab.click("On to night 2")
  expect tab.is_visible("Night 2: A dark night")
}

test "at 390 by 800, all nine bats are in view above the button, on every night and at every dawn" {
  set_time_limit(120s)

  // A touch screen has larger buttons and text.
  tab = open_on(390, 800, Season(each(1, 9)), has_touch: each(false, true))
  for _ in 0..24 {
    button = tab.bounding_box(css(".desk .primary"))
    spots = tab.bounding_boxes(css(".bat .spot"))
    expect spots.size == 9 and spots.all(spot => spot.y >= 0.0 and spot.y + spot.height < button.y)
    tab.press_in(css(".desk .primary"), "enter")
  }
}

test "both of the last screens fit a phone" {
  tab = open_saved(keeper.play(1, false))
  tab.resize(360, 800)
  expect not tab.overflows_horizontally(css("html"))
  let_them_go(tab)
  expect not tab.overflows_horizontally(css("html"))
}

// Every dialog that the last two screens can open, by the buttons that open and close it.
fn dialogs() -> List<(Text, Text)> {
  var all: List<(Text, Text)> = [
    ("Guide", "Back to the bats"), ("Start over", "Cancel"), ("Release them", "Not yet"),
  ]
  for night in 1..=12 { all.push(("Read dawn {night}", "Close")) }
  all
}

// The neglected season has the longest dawns, and the well kept one has the longest tags.
test "every dialog opens at its heading, never scrolls sideways and can be closed" {
  set_time_limit(300s)
  (width, height) = each((844, 390), (667, 375), (320, 568))
  played = each(after_nights(1, 12), keeper.play(1, true))
  tab = open_on(width, height, played, has_touch: each(false, true))
  for (opener, closer) in dialogs() {
    tab.click(opener)
    expect is_in_view(tab, css("dialog"), whole_window(width, height))
    expect is_in_view(tab, css("dialog h2"), tab.bounding_box(css("dialog")))
    expect not tab.overflows_horizontally(css("html, dialog, dialog :is(ul, li)"))
    tab.click(closer)
    expect tab.count(css("dialog")) == 0
  }
}

test "pressing things at random never breaks the page" {
  set_time_limit(180s)
  open_tab("/").run_random_steps(60)
  open_saved(keeper.play(2, false)).run_random_steps(40)
}
