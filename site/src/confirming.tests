import test_tabs { css, open_tab }
import ./helpers { after_nights, open_saved, put_save, released, saved_in, season_shown, swap }

with test_tabs

test "a yes erases only the season that it was asked about" {
  (question, yes) = each(
    ("Start over", "Back to night 1"),
    ("Try this one again", "Back to night 1"),
    ("Start a new season", "On to the next season"),
  )
  tab = open_saved(released(1))
  tab.click(question)
  put_save(tab, after_nights(2, 5))
  tab.click(yes)
  expect saved_in(tab) == after_nights(2, 5) and tab.is_visible("Night 6: Full moon")
}

test "a yes that erases a season stands if another tab's moves cancel out, and not otherwise" {
  set_time_limit(120s)
  (is_by_link, is_swapped_back) = (each(false, true), each(false, true))
  tab = open_saved(after_nights(1, 2), address: if is_by_link { "/?season=42" } else { "/" })
  if not is_by_link { tab.click("Start over") }
  second = open_tab("/")
  swap(second, :alba, :isla)
  if is_swapped_back { swap(second, :alba, :isla) }
  tab.click(if is_by_link { "On to season 42" } else { "Back to night 1" })
  expect tab.has_text(css(".desk h2"), if is_swapped_back { "Night 1:" } else { "Night 3:" })
  expect season_shown(tab) == if is_by_link and is_swapped_back { "Season 42" } else { "Season 1" }
}

test "a yes to the release is dropped even if another tab's moves cancel out" {
  tab = open_saved(after_nights(1, 12))
  tab.click("Release them")
  second = open_tab("/")
  for _ in 0..2 { second.click("Move Isla to the other site") }
  expect saved_in(tab) == after_nights(1, 12)
  tab.click("Let them go")
  expect saved_in(tab) == after_nights(1, 12) and tab.is_visible("Who goes with whom?")
}
