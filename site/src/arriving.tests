import test_tabs { BrowserTab, css, open_blank_tab, open_tab, role }
import ./helpers {
  after_nights, all_together, click_each, lineup, open_on, open_saved, pass_night, put_save,
  released, saved_in, saved_text, season_shown,
}
import ./rules/season { Season, Seed }

with test_tabs

fn is_at_start_of(tab: BrowserTab, seed: Seed) -> Bool {
  season_shown(tab) == "Season {seed}"
    and tab.is_visible("Night 1: A dark night")
    and tab.is_visible("Feed: 6 left")
    and saved_in(tab) == Season(seed)
}

fn has_no_question_or_notice(tab: BrowserTab) -> Bool {
  tab.count(css("dialog, .notice")) == 0 and tab.texts(role(:alert)).all(text => text.is_empty())
}

fn needs(tab: BrowserTab) -> List<Text> { tab.texts(css(".case h3")) }

test "with no link and nothing saved, it's the first night of season 1" {
  tab = open_tab("/")
  expect season_shown(tab) == "Season 1" and tab.is_visible("Night 1: A dark night")
  expect has_no_question_or_notice(tab) and saved_in(tab) is none
  for _ in 0..2 { pass_night(tab) }
  expect needs(tab) == ["Fresa needs 2", "Greta needs 1"]
}

test "a link opens its season, saves it at once and leaves the address" {
  tab = open_tab("/?season=42")
  expect is_at_start_of(tab, 42) and tab.address() == "/" and has_no_question_or_notice(tab)
  expect lineup(tab) == "AGEHBFCDI"
  tab.reload()
  expect is_at_start_of(tab, 42)
  for _ in 0..2 { pass_night(tab) }
  expect needs(tab) == ["Alba needs 2", "Bruma needs 1"]
}

test "a link to season 1 is saved too" { expect is_at_start_of(open_tab("/?season=1"), 1) }

test "042 is season 42, and starting over stays in it" {
  tab = open_tab("/?season=042")
  expect is_at_start_of(tab, 42)
  pass_night(tab)
  click_each(tab, ["Start over", "Back to night 1"])
  expect is_at_start_of(tab, 42)
}

test "a link to the season that's under way carries on with it" {
  played = each(all_together(10, 5), Season(10), after_nights(10, 12), released(10))
  tab = open_saved(played)
  (screen, save) = (tab.screen(), saved_text(tab))
  tab.visit("/?season=10")
  expect tab.screen() == screen and saved_text(tab) == save
  expect has_no_question_or_notice(tab) and tab.address() == "/"
}

test "carrying on writes nothing, so it needs no room and closes no advice in another tab" {
  first = open_saved(all_together(10, 5))
  first.click("Show me how Greta could repay Eco")
  second = open_blank_tab()
  second.set_storage_full(true)
  second.visit("/?season=10")
  expect second.count(css(".gap.closed")) == 2 and has_no_question_or_notice(second)
  expect first.is_visible("Do it")
}

test "a season that's just as it began gives way to a link, in every tab" {
  first = open_tab("/?season=42")
  second = open_tab("/?season=7")
  for tab in [first, second] {
    expect is_at_start_of(tab, 7) and has_no_question_or_notice(tab)
  }
}

// Seasons that have something to lose, from a single move to a whole report.
fn each_played() -> Season {
  var played = Season(10)
  match each(0..7) {
    0 => played.swap(:alba, :isla)
    1 => played.set_gap(1, true)
    2 => played.hand_feed(:bruma)
    3 => played.wait_for_dawn()
    4 => played = after_nights(10, 4)
    5 => played = after_nights(10, 12)
    else => played = released(10)
  }

  played
}

test "a link erases the keeper's moves only after a yes" {
  set_time_limit(120s)
  played = each_played()
  tab = open_saved(played, address: "/?season=42")
  expect tab.is_visible("Leave season 10 behind?") and season_shown(tab) == "Season 10"
  expect saved_in(tab) == played and tab.address() == "/"
  tab.click("On to season 42")
  expect is_at_start_of(tab, 42) and has_no_question_or_notice(tab)
  expect tab.is_focused(css(".desk h2"))
}

test "after a no, the page is as it would be with no link" {
  set_time_limit(120s)
  played = each_played()
  tab = open_saved(played)
  (screen, focused) = (tab.screen(), tab.texts(css(":focus")))
  tab.visit("/?season=42")
  tab.click("Stay in season 10")
  expect saved_in(tab) == played and tab.screen() == screen
  expect focused.size == 1 and tab.texts(css(":focus")) == focused
}

test "neither a stray key nor a reload is a yes" {
  tab = open_saved(after_nights(10, 4), address: "/?season=42")
  if each("enter", "space", "escape", none) is some(key) { tab.press(key) } else { tab.reload() }
  expect saved_in(tab) == after_nights(10, 4) and has_no_question_or_notice(tab)
}

test "the yes is dropped if another tab has played on meanwhile" {
  tab = open_saved(after_nights(10, 4), address: "/?season=42")
  put_save(tab, after_nights(10, 5), is_heard: each(true, false))
  tab.click("On to season 42")
  expect saved_in(tab) == after_nights(10, 5) and tab.is_visible("Night 6: Full moon")
  expect season_shown(tab) == "Season 10"
}

test "of two links that are asking at once, only the first yes counts" {
  first = open_saved(after_nights(10, 4), address: "/?season=42")
  second = open_tab("/?season=7")
  first.click("On to season 42")
  first.click("Hand feed Bruma")
  second.click("On to season 7")
  for tab in [first, second] {
    expect season_shown(tab) == "Season 42" and tab.is_visible("Feed: 5 left")
  }
}

test "a link opens its season when nothing can be saved" {
  tab = open_blank_tab()
  tab.set_storage_full(true)
  tab.visit("/?season=42")
  for _ in 0..2 { pass_night(tab) }
  expect season_shown(tab) == "Season 42" and needs(tab) == ["Alba needs 2", "Bruma needs 1"]
}

test "a link has the same luck as playing on" {
  set_time_limit(120s)
  (linked, played_on) = (open_tab("/?season=42", browser: "other"), open_saved(released(41)))
  click_each(played_on, ["Start a new season", "On to the next season"])
  for _ in 0..12 {
    expect needs(linked) == needs(played_on) and not needs(linked).is_empty()
    for tab in [linked, played_on] { pass_night(tab) }
  }

  expect saved_in(linked) == saved_in(played_on)
}

test "the address loses its season, and nothing else" {
  (address, rest) = each(
    ("/?season=42&from=chat#top", "/?from=chat#top"),
    ("/?from=a%20chat&season=42", "/?from=a%20chat"),
    ("/?season=42&season=7", "/"),
    ("/?season=42&from=a\\b", "/?from=a%5Cb"),
  )
  tab = open_tab(address)
  expect is_at_start_of(tab, 42) and tab.address() == rest
}

test "Back doesn't follow the link again" {
  tab = open_tab("/?from=before")
  tab.visit("/?season=42")
  tab.back()
  expect tab.address() == "/?from=before"
  put_save(tab, Season(7))
  tab.forward()
  expect is_at_start_of(tab, 7) and tab.address() == "/"
}

test "at 390 by 800, the longest number and all nine bats are in view" {
  tab = open_on(390, 800, none, address: "/?season=9999", has_touch: each(false, true))
  expect is_at_start_of(tab, 9999) and tab.is_focused(css(".desk h2"))
  number = tab.bounding_box(css(".season"))
  expect number.y >= 0.0 and number.x >= 0.0 and number.x + number.width <= 390.0
  button = tab.bounding_box("Wait for dawn")
  spots = tab.bounding_boxes(css(".bat .spot"))
  expect spots.size == 9
  expect spots.all(spot => spot.y > number.y + number.height and spot.y + spot.height < button.y)
  expect not tab.overflows_horizontally(css("html"))
}
