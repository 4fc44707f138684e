// A fresh season never takes the place of a saved one unless the keeper is told.
import json
import test_tabs { BrowserTab, css, open_tab, role }
import ./helpers {
  after_nights, click_each, in_roost, is_in_view, is_warning, lineup, open_saved, open_text,
  put_save_text, released, saved_in, saved_text, sized_tab, unread_text, whole_window,
}
import ./rules/season { Season }

with test_tabs

const notice = "Your saved season couldn't be read, so this is a fresh one."

fn has_notice(tab: BrowserTab) -> Bool { tab.texts(role(:alert)).has(notice) }

fn sound() -> Text { json.encode(after_nights(7, 4)) }

test "a damaged save gives a fresh season" {
  tab = open_text(json.encode(Season(1)).replace("isla", "alba"))
  expect lineup(tab) == "AGEHBFCDI"
}

type Damage = cut_off(at: u16) | lost_a_character(at: u16) | overwritten(at: u16, digit: u8)

fn damaged(text: Str, damage: Damage) -> Text {
  (:cut_off(drawn) | :lost_a_character(drawn) | :overwritten(drawn, _)) = damage
  at = Int(drawn) % text.size
  match damage {
    :cut_off(_) => Text(text[..at])
    :lost_a_character(_) => "{text[..at]}{text[at + 1..]}"
    :overwritten(_, digit) => "{text[..at]}{digit % 10}{text[at + 1..]}"
  }
}

test "whatever has happened to a save, the page either opens it or says that it couldn't" (
  damage: Damage,
  is_over: Bool,
) {
  set_time_limit(120s)
  tab = open_text(damaged(if is_over { json.encode(released(7)) } else { sound() }, damage))
  expect has_notice(tab) == (saved_in(tab)?.past.size != some(if is_over { 12 } else { 4 }))
  expect tab.is_visible("Night 1: A dark night") == has_notice(tab)
}

test "the notice goes at the first move, and the old text is kept" {
  text = each(
    Text(sound().first_bytes(60)),
    sound().replace("isla", "alba"),
    sound().replace("\"night\"", "\"noon\""),
    sound().replace("past", "pst"),
    "",
  )
  tab = open_text(text)
  expect has_notice(tab) and tab.is_visible("Night 1: A dark night")
  tab.click("Hand feed Bruma")
  expect not has_notice(tab) and unread_text(tab) == text
  tab.reload()
  expect not has_notice(tab) and tab.is_visible("Feed: 5 left")
}

test "any move ends it, and replaces the save as soon as there's room" {
  set_time_limit(120s)
  presses: List<Text> = each(
    [in_roost(:alba), in_roost(:isla)],
    ["Push the first two perches together"],
    ["Hand feed Bruma", "Take back from Bruma"],
    ["Wait for dawn"],
    ["Start over", "Back to night 1"],
  )
  tab = open_text("damaged")
  is_full = each(false, true)
  tab.set_storage_full(is_full)
  expect has_notice(tab)
  click_each(tab, presses)
  expect not has_notice(tab) and is_warning(tab) == is_full
  if is_full {
    expect saved_text(tab) == "damaged"
    tab.set_storage_full(false)
    click_each(tab, ["Start over", "Back to night 1"])
  }

  expect saved_in(tab)?.seed == 1 and unread_text(tab) == "damaged"
}

test "starting over replaces a save that can't be read, but only after a yes" {
  text = Text(sound().first_bytes(60))
  tab = open_text(text)
  click_each(tab, ["Start over", "Cancel"])
  expect has_notice(tab)
  tab.reload()
  expect has_notice(tab) and saved_text(tab) == text

  click_each(tab, ["Start over", "Back to night 1"])
  tab.reload()
  expect not has_notice(tab)
    and tab.is_visible("Season 1")
    and tab.is_visible("Night 1: A dark night")
  expect unread_text(tab) == text
}

test "a link saves its season over one that can't be read, and still says so" {
  tab = open_text("damaged", address: "/?season=42")
  expect has_notice(tab) and saved_in(tab) == Season(42)
  expect unread_text(tab) == "damaged"
  tab.click(each("Dismiss", "Hand feed Bruma"))
  expect not has_notice(tab)
}

test "a link to season 1 carries on with the one that's standing in, until the first move" {
  tab = open_text("damaged", address: "/?season=1")
  expect has_notice(tab) and tab.is_visible("Season 1") and tab.address() == "/"
  expect saved_text(tab) == "damaged"
  tab.click("Hand feed Bruma")
  expect not has_notice(tab) and saved_in(tab)?.seed == 1
  expect unread_text(tab) == "damaged"
}

test "it outlasts time and looking around, until it's dismissed" {
  tab = open_text("damaged")
  test_tabs.wait(10m)
  click_each(tab, ["Guide", "Back to the bats", "Start over", "Cancel"])
  for _ in 0..2 { tab.click(in_roost(:alba)) }
  expect has_notice(tab)
  tab.press_in("Dismiss", "enter")
  expect not has_notice(tab) and tab.is_focused(css(".desk h2"))
  expect saved_text(tab) == "damaged"
}

test "it's in view, covers nothing, and is read out with the heading that has the focus" {
  (width, height) = each((320, 568), (390, 800), (844, 390), (1280, 800))
  tab = sized_tab(width, height, has_motion: true)
  put_save_text(tab, "damaged")
  tab.visit("/")
  box = tab.bounding_box(css(".notice"))
  expect is_in_view(tab, css(".notice"), whole_window(width, height))
  expect not tab.overflows_horizontally(css("html"))
  for other in tab.bounding_boxes(css(".masthead, #roost, .desk .primary")) {
    expect not box.overlaps(other)
  }

  description = tab.attribute(css(".desk h2:focus"), "aria-describedby") else ""
  expect tab.texts(css("[id=\"{description}\"]")) == [notice]
}

test "there's no notice on a first visit, or while the keeper's own season is on the screen" {
  expect not has_notice(open_tab("/"))
  tab = open_saved(each(Season(1), after_nights(7, 4), released(7)))
  expect not has_notice(tab)

  // An open page holds on to its season, so nothing has been lost.
  before = tab.screen()
  put_save_text(tab, "damaged")
  expect tab.screen() == before
}

test "after a link, it outlasts the opening of another tab, but not a move there" {
  first = open_text("damaged", address: "/?season=42")
  expect has_notice(first)
  second = open_tab("/")
  expect has_notice(first) and not has_notice(second)
  second.click("Hand feed Bruma")
  expect not has_notice(first) and first.is_visible("Feed: 5 left")
  expect unread_text(first) == "damaged"
}

test "starting over ends it and a bad link's notice at once, and for good" {
  tab = open_text("damaged", address: "/?season=bat")
  expect has_notice(tab) and tab.count(css(".notice")) == 2
  click_each(tab, ["Start over", "Back to night 1"])
  expect tab.count(css(".notice")) == 0
  tab.reload()
  expect tab.count(css(".notice")) == 0 and tab.is_visible("Night 1: A dark night")
  expect unread_text(tab) == "damaged"
}
