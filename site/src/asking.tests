// How long advice and "Put them back" last, and where the focus and the page go meanwhile.
import test_tabs { BrowserTab, css, open_tab, wait }
import ./helpers {
  advice_in, after_nights, all_together, click_each, is_in_view, lineup, open_on, open_saved,
  put_save, released, save_unheard, saved_in, swap, whole_window,
}
import ./rules/season { Season }

with test_tabs

// On the night, a bat has been fed by hand, so that the feed can be taken back.
table Screen | question: Str {
  night      | "Show me how Eco could repay Alba"
  release    | "Show me how to split the groups"
}

fn start_of(screen: Screen) -> Season {
  if screen == :release { return after_nights(1, 12) }
  var night = all_together(1, 4)
  night.hand_feed(:isla)
  night
}

fn open_asked(screen: Screen) -> BrowserTab {
  tab = open_saved(start_of(screen))
  tab.click(screen.question)
  tab
}

fn has_advice(tab: BrowserTab) -> Bool { tab.count(css(".answer, .taken, .advised")) > 0 }

const presses: List<(Screen, List<Text>)> = [
  (:night, ["Alba", "Isla"]),
  (:night, ["Pull the last two perches apart"]),
  (:night, ["Hand feed Haba"]),
  (:night, ["Take back from Isla"]),
  (:night, ["Wait for dawn", "On to night 5"]),
  (:night, ["Start over", "Back to night 1"]),
  (:release, ["Move Alba to the other site"]),
  (:release, ["Move Alba to the other site", "Move Alba to the other site"]),
  (:release, ["Start over", "Back to night 1"]),
]

test "any move, in this tab or another, ends both the advice and Put them back" {
  set_time_limit(300s)
  (screen, labels) = presses[each(0..presses.size)]
  tab = open_asked(screen)
  if each(false, true) { tab.click("Do it") }
  mover = if each(false, true) { open_tab("/") } else { tab }
  expect has_advice(tab)
  for label in labels { mover.click(test_tabs.role(:button, label)) }
  expect not has_advice(tab)
}

test "a move in another tab closes the advice" {
  (first, second) = (open_saved(all_together(10, 5)), open_tab("/"))
  first.click("Show me how Greta could repay Eco")
  swap(second, :canela, :haba)
  expect advice_in(first).is_empty() and first.count(css(".advised")) == 0

  // It doesn't come back with the roost that it was for.
  swap(second, :canela, :haba)
  expect advice_in(first).is_empty()
}

test "on a first visit, another tab's swap and swap back close the advice" {
  first = open_tab("/")
  first.click("Show me how Bruma could reach tomorrow")
  expect advice_in(first) == ["Swap Alba and Fresa."]
  second = open_tab("/")
  for _ in 0..2 { swap(second, :alba, :isla) }
  expect not has_advice(first)
}

test "dawn ends Put them back, and brings what the advice promised" {
  tab = open_tab("/")
  click_each(tab, ["Show me how Bruma could reach tomorrow", "Do it"])
  expect tab.is_visible("Put them back")
  tab.click("Wait for dawn")
  expect not tab.is_visible("Put them back")
  expect tab.texts(css(".entry")) == ["Alba gave Bruma 1 portion", "Canela gave Dulce 1 portion"]
}

test "starting over closes the advice even if it changes nothing" {
  tab = open_tab("/")
  tab.click("Show me how Bruma could reach tomorrow")
  click_each(tab, ["Start over", "Back to night 1"])
  expect not has_advice(tab)
}

test "neither outlasts a reload" {
  screen = each(Screen.all)
  tab = open_asked(screen)
  if each(false, true) { tab.click("Do it") }
  save = saved_in(tab)
  tab.reload()
  expect not has_advice(tab) and saved_in(tab) == save
}

// On night 7 of season 5, each of these still has an answer once the other has been taken.
const about_fresa = "Show me how Fresa could reach tomorrow"
const about_isla = "Show me how Isla could repay Canela"

test "a second question takes the first one's place" {
  tab = open_saved(after_nights(5, 6))
  click_each(tab, [about_fresa, about_isla])
  expect tab.texts(css(".answer h3")) == ["How Isla could repay Canela"]
}

test "Put them back outlasts a question, and undoes only the latest advice" {
  start = after_nights(5, 6)
  tab = open_saved(start)
  click_each(tab, [about_fresa, "Do it"])
  between = saved_in(tab)
  tab.click(about_isla)
  tab.press("escape")
  expect advice_in(tab).is_empty() and tab.is_visible("Put them back")

  tab.click(about_isla)
  takes_both = each(false, true)
  if takes_both { tab.click("Do it") }
  tab.click("Put them back")
  expect saved_in(tab) == (if takes_both { between } else { start }) and not has_advice(tab)
}

test "it all works by keys, and a held key does no more than one press" {
  screen = each(Screen.all)
  tab = open_saved(start_of(screen))
  tab.focus(screen.question)
  hold_enter(tab)
  expect tab.is_focused(css("[aria-live=polite] .answer h3")) and saved_in(tab) == start_of(screen)
  tab.press("tab")
  expect tab.is_focused("Do it")
  hold_enter(tab)
  expect tab.is_focused(css("[aria-live=polite] #done")) and saved_in(tab) != start_of(screen)
  tab.press("tab")
  hold_enter(tab)
  expect saved_in(tab) == start_of(screen)
}

fn hold_enter(tab: BrowserTab) {
  tab.key_down("enter")
  for _ in 0..3 { tab.key_repeat("enter") }
  tab.key_up("enter")
}

test "closing the advice, or undoing it, returns the focus to the button that asked" {
  screen = each(Screen.all)
  tab = open_asked(screen)
  match each(0..3) {
    0 => tab.click("Not now")
    1 => tab.press("escape")
    else => click_each(tab, ["Do it", "Put them back"])
  }

  expect not has_advice(tab) and saved_in(tab) == start_of(screen)
  expect tab.is_focused(screen.question)
}

test "Escape closes the advice from anywhere, and leaves the focus there" {
  tab = open_asked(:night)
  tab.press_in("Hand feed Haba", "escape")
  expect not has_advice(tab) and tab.is_focused("Hand feed Haba")
}

test "in a tab that's behind, Do it makes none of the moves, and the page catches up" {
  tab = open_saved(all_together(10, 5))
  tab.click("Show me how Greta could repay Eco")
  var moved = all_together(10, 5)
  moved.swap(:canela, :haba)
  save_unheard(tab, moved)
  tab.click("Do it")
  expect saved_in(tab) == moved and lineup(tab) == "AGECBFHDI"
  expect advice_in(tab).is_empty() and not tab.is_visible("Put them back")
}

// What another tab may have saved: a move on the same screen, the next night, or the report.
fn moved_on(from: Season, how: Int) -> Season {
  if how == 1 { return after_nights(1, 4) }
  if how == 2 { return released(1) }
  var moved = from
  moved.swap(:canela, :haba)
  moved.regroup(:alba, :well, 0)
  moved
}

test "after another tab's move, no button changes the season or loses the focus" {
  set_time_limit(300s)
  (screen, button, is_heard) = (each(Screen.all), each("Do it", "Put them back"), each(false, true))
  tab = open_asked(screen)
  if button != "Do it" { tab.click("Do it") }
  tab.focus(button)
  newer = moved_on(saved_in(tab) else panic("it was saved"), each(0..3))
  put_save(tab, newer, is_heard: is_heard)
  if not is_heard { tab.press("enter") }
  expect saved_in(tab) == newer and not has_advice(tab)
  expect tab.count(css(":is(main, main *)[tabindex='-1']:focus")) == 1
}

// On a phone, the main button is fixed over the page.
fn is_uncovered(tab: BrowserTab, target: Str, frame: test_tabs.BoundingBox) -> Bool {
  is_in_view(tab, target, frame, overhang: 0.5)
    and not tab.bounding_box(target).overlaps(tab.bounding_box(css("main .primary")))
}

test "on a phone, what a finger has asked for is in view, and nothing covers it" {
  set_time_limit(120s)
  screen = each(Screen.all)
  (width, height) = each((390, 800), (320, 568), (844, 390))
  tab = open_on(width, height, start_of(screen), has_touch: true)
  frame = whole_window(width, height)
  tab.tap(screen.question)
  expect is_uncovered(tab, css(".answer"), frame) and not tab.overflows_horizontally(css("html"))
  wait(1s)
  tab.tap("Do it")
  expect is_uncovered(tab, css(".taken"), frame)
  wait(1s)
  tab.tap("Put them back")
  expect saved_in(tab) == start_of(screen) and is_uncovered(tab, screen.question, frame)
}

// Each of these buttons makes the page shift, which may bring another under the pointer.
test "a double click does what one click does" {
  set_time_limit(300s)
  screen = each(Screen.all)
  (width, height) = each((390, 800), (1280, 800))
  tab = open_on(width, height, start_of(screen), has_touch: true)
  for label in [screen.question, "Not now", screen.question, "Do it", "Put them back"] {
    tab.double_click(label)
    wait(1s)
    expect (saved_in(tab) == start_of(screen)) == (label != "Do it")
    expect tab.count(css("main:focus-within")) == 1 and not tab.is_focused(css("main .primary"))
  }
}

test "advice can be taken and undone when nothing can be saved" {
  tab = open_asked(:night)
  tab.set_storage_full(true)
  tab.click("Do it")
  expect tab.is_visible("Push the first two perches together")
  tab.click("Put them back")
  expect tab.is_visible("Pull the first two perches apart")
}
