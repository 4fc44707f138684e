// A save can fail, and the keeper plays on. None of her moves may go missing without a warning.
import test_tabs { BrowserTab, css, open_tab, wait }
import ./helpers {
  after_nights, click_each, is_warning, let_them_go, lineup, open_saved, pass_night, put_save,
  put_save_text, save_unheard, saved_in, swap,
}
import ./rules/season { Season }
import ./words { gap_move }

with test_tabs

fn dismiss_warning(tab: BrowserTab) { tab.click(css("#notices button", text: "Dismiss")) }

test "the game goes on when nothing can be saved" {
  tab = open_tab("/")
  tab.set_storage_full(true)
  pass_night(tab)
  expect tab.is_visible("Night 2: A dark night")
}

test "it also goes on past the last night that could be saved" {
  tab = open_saved(after_nights(1, 3))
  tab.set_storage_full(true)
  for _ in 0..2 { pass_night(tab) }
  expect tab.is_visible("Night 6: Full moon")
}

// Season 7 is saved at night 5 and shown at dawn 5. The warning has gone, and there's room again.
fn open_unsaved() -> BrowserTab {
  tab = open_saved(after_nights(7, 4))
  tab.set_storage_full(true)
  tab.click("Wait for dawn")
  expect is_warning(tab)
  dismiss_warning(tab)
  tab.set_storage_full(false)
  expect not is_warning(tab) and saved_in(tab) == after_nights(7, 4)
  tab
}

test "another tab's move stands over an unsaved dawn, and what's played afterward is saved" {
  set_time_limit(120s)
  tab = open_unsaved()
  var swapped = after_nights(7, 4)
  swapped.swap(:alba, :isla)
  is_frozen = each(false, true)
  if is_frozen {
    save_unheard(tab, swapped)
    tab.click("On to night 6")
  } else {
    second = open_tab("/")
    swap(second, :alba, :isla)
    second.close()
  }

  expect tab.is_visible("Night 5: Moonlight") and lineup(tab) == "IGEHBFCDA"
  expect saved_in(tab) == swapped
  for _ in 4..12 { pass_night(tab) }
  let_them_go(tab)
  report = tab.screen()
  tab.reload()
  expect tab.screen() == report and tab.is_visible("Start a new season")
}

test "with no other tab, the next move saves the unsaved dawn, and a later failure warns again" {
  tab = open_unsaved()
  tab.click("On to night 6")
  if each(false, true) { tab.reload() }
  expect tab.is_visible("Night 6: Full moon") and saved_in(tab) == after_nights(7, 5)
  expect not is_warning(tab)
  tab.set_storage_full(true)
  tab.click("Wait for dawn")
  expect is_warning(tab)
}

type Meanwhile = nothing | other_tab_moves(is_heard: Bool) | save_erased | save_damaged | reloaded
type Move = go_on | first_gap | start_over
data Turn { meanwhile: Meanwhile, is_full: Bool, move: Move }

// What the keeper should have, by the rules in README.md.
data Expected {
  shown: Season,
  is_unsaved: Bool = false,
  is_warned: Bool = false,
  unheard: Season? = none,
}

fn bring_about(tab: BrowserTab, meanwhile: Meanwhile, edit expected: Expected) {
  match meanwhile {
    :nothing => {}
    :other_tab_moves(is_heard) => {
      var newer = saved_in(tab) else Season(1)
      newer.leave_dawn()
      newer.set_gap(1, not newer.tonight.seating.is_closed[1])
      put_save(tab, newer, is_heard: is_heard)
      if is_heard { expected = Expected { shown: newer } } else { expected.unheard = newer }
    }
    :save_erased => {
      put_save_text(tab, none)
      if not expected.is_unsaved { expected = Expected { shown: Season(1) } }
    }
    :save_damaged => put_save_text(tab, "damaged")
    :reloaded => {
      tab.reload()
      expected = Expected { shown: saved_in(tab) else Season(1) }
    }
  }
}

// Returns the season that the move should lead to. At dawn the gaps can't be moved.
fn make(tab: BrowserTab, move: Move, shown: Season) -> Season {
  var moved = shown
  if move == :start_over {
    click_each(tab, ["Start over", "Back to night 1"])
    moved = Season(shown.seed)
  } else if shown.stage is :dawn {
    tab.click(css(".desk .primary"))
    moved.leave_dawn()
  } else if move == :go_on {
    tab.click("Wait for dawn")
    moved.wait_for_dawn()
  } else {
    is_closed = not shown.tonight.seating.is_closed[0]
    tab.click(gap_move(0, is_closed))
    moved.set_gap(0, is_closed)
  }

  moved
}

fn is_showing(tab: BrowserTab, shown: Season) -> Bool {
  is_night = shown.stage is :night
  tab.is_visible("Season {shown.seed}")
    and tab.has_text(
      css(".desk h2"),
      "{if is_night { "Night" } else { "Dawn" }} {shown.night_number()}:",
    )
    and (not is_night
      or [0, 1].all(gap => tab.is_visible(gap_move(gap, not shown.tonight.seating.is_closed[gap]))))
}

test "each move that the page takes is saved, or the keeper has been warned since its last good save" (
  turns: [Turn; 4],
) {
  set_time_limit(240s)
  var expected = Expected { shown: Season(7) }
  tab = open_saved(expected.shown)
  for turn in turns {
    tab.set_storage_full(turn.is_full)
    bring_about(tab, turn.meanwhile, edit expected)
    wait(1s)
    expect is_showing(tab, expected.shown)

    moved = make(tab, turn.move, expected.shown)
    if expected.unheard is some(newer) {
      expected = Expected { shown: if newer == expected.shown { moved } else { copy newer } }
    } else {
      expected.shown = moved
    }

    expected.is_unsaved = saved_in(tab) != expected.shown
    expected.is_warned = expected.is_unsaved and (expected.is_warned or is_warning(tab))
    expect is_showing(tab, expected.shown)
    expect not expected.is_unsaved or (turn.is_full and expected.is_warned)
    if is_warning(tab) { dismiss_warning(tab) }
  }
}
