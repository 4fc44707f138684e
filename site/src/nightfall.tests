// However a night comes to be on the screen, it mustn't end until the keeper means it to.
import test_tabs { BrowserTab, css, wait }
import ./helpers {
  after_nights, click_each, open_on, open_saved, put_save, released, save_unheard, saved_in,
}
import ./rules/season { Season }

with test_tabs

type Way =
  | first_visit
  | reopened
  | reloaded
  | after_dawn
  | after_a_double_click
  | started_over
  | started_over_on_the_first_night
  | tried_again
  | next_season
  | another_tab_went_on
  | another_tab_changed_seasons
  | caught_up
  | opened_by_a_link
  | left_for_a_link
  | stayed_despite_a_link

fn save_before(way: Way) -> Season? {
  match way {
    :first_visit | :started_over_on_the_first_night | :another_tab_changed_seasons => none
    :opened_by_a_link => none
    :tried_again | :next_season => released(1)
    else => after_nights(1, 4)
  }
}

fn bring_on_night(tab: BrowserTab, way: Way) {
  match way {
    :first_visit | :reopened => {}
    :reloaded => {
      scroll_down(tab)
      tab.reload()
    }
    :after_dawn => {
      tab.click("Wait for dawn")
      scroll_down(tab)
      tab.press("enter")
    }
    :after_a_double_click => {
      tab.click("Wait for dawn")
      wait(1s)
      tab.double_click("On to night 6")
    }
    :started_over => click_each(tab, ["Start over", "Back to night 1"])
    :started_over_on_the_first_night => {
      click_each(tab, ["Hand feed Bruma", "Start over", "Back to night 1"])
    }
    :tried_again => click_each(tab, ["Try this one again", "Back to night 1"])
    :next_season => click_each(tab, ["Start a new season", "On to the next season"])
    :another_tab_went_on | :another_tab_changed_seasons => {
      tab.focus("Wait for dawn")
      newer = if way == :another_tab_went_on { after_nights(1, 5) } else { Season(2) }
      put_save(tab, newer)
    }
    :caught_up => {
      save_unheard(tab, after_nights(1, 5))
      tab.double_click("Wait for dawn")
    }
    :opened_by_a_link => tab.visit("/?season=42")
    :left_for_a_link | :stayed_despite_a_link => {
      tab.visit("/?season=42")
      tab.click(if way == :left_for_a_link { "On to season 42" } else { "Stay in season 1" })
    }
  }
}

fn scroll_down(tab: BrowserTab) {
  tab.scroll_by(css(".trust"), 0.0, 2000.0)
  wait(1s)
}

// In the last of these windows, the heading and the roost don't both fit.
test "a night begins at its heading, with the roost in view and the dawn one Tab away" {
  set_time_limit(300s)
  way = each(Way.all)
  (width, height) = each((390, 800), (1280, 800), (844, 390))
  tab = open_on(width, height, save_before(way))
  bring_on_night(tab, way)
  expect tab.is_focused(css(".desk h2")) and tab.has_text(css(".desk h2"), "Night")
  expect 0.0 <= tab.bounding_box(css("#roost")).y < F64(height / 2)

  before = saved_in(tab)
  for key in ["space", "enter"] { tab.press(key) }
  expect saved_in(tab) == before
  for key in ["tab", "enter"] { tab.press(key) }
  expect saved_in(tab)?.stage == some(:dawn) and tab.is_focused(css(".desk .primary"))
}

test "a move within the night leaves the focus and the page where they are" {
  tab = open_saved(after_nights(1, 4))
  tab.resize(390, 800)
  tab.focus("Hand feed Bruma")
  before = tab.bounding_box(css("#roost"))
  tab.press("enter")
  expect tab.is_focused("Hand feed Bruma") and tab.bounding_box(css("#roost")) == before
}

test "Space and Enter don't end a night that has just been reopened" {
  tab = open_saved(after_nights(1, 4))
  tab.resize(390, 800)
  tab.reload()
  for key in ["space", "space", "space", "enter"] { tab.press(key) }
  expect saved_in(tab) == after_nights(1, 4) and tab.is_visible("Night 5: Moonlight")
}
