import test_tabs { BrowserTab, css, open_tab, role, wait }
import ../helpers {
  after_nights, in_roost, left_of, lineup, open_on, open_saved, put_save, released, saved_text,
  swap,
}
import ../rules/season { Season }

with test_tabs

const picked = ".bat[aria-pressed=true]"

fn start_drag(tab: BrowserTab, from: (F64, F64), to: (F64, F64)) {
  tab.point_at(css("#roost"), from.0, from.1)
  tab.pointer_down()
  tab.point_at(css("#roost"), (from.0 + to.0) / 2.0, (from.1 + to.1) / 2.0)
  tab.point_at(css("#roost"), to.0, to.1)
}

// With no motion, everything is in its place at once.
fn open_roost() -> BrowserTab {
  tab = open_tab("/")
  tab.set_reduced_motion(true)
  tab
}

test "the first night shows nine bats, two of them a portion short" {
  tab = open_tab("/")
  expect tab.count(css(".bat")) == 9
  expect tab.texts(css(".bat:has(.needed) .name")) == ["Bruma", "Dulce"]
  expect tab.count(css("[data-bat=bruma] .full")) == 2
  expect tab.count(css("[data-bat=alba] .full")) == 5
}

test "pressing two bats makes them trade places, and that's saved" {
  tab = open_roost()
  expect lineup(tab) == "AGEHBFCDI"
  swap(tab, :bruma, :greta)
  expect lineup(tab) == "ABEHGFCDI" and tab.count(css(picked)) == 0
  tab.reload()
  expect lineup(tab) == "ABEHGFCDI"
}

test "a second press or Escape puts a picked bat down" {
  tab = open_roost()
  tab.click(in_roost(:eco))
  expect tab.count(css(picked)) == 1
  tab.click(in_roost(:eco))
  expect tab.count(css(picked)) == 0
  tab.click(in_roost(:eco))
  tab.press("escape")
  tab.click(in_roost(:isla))
  expect lineup(tab) == "AGEHBFCDI"
}

test "a press on the empty sky puts a picked bat down, and saves nothing" {
  tab = open_roost()
  tab.click(in_roost(:eco))
  expect tab.count(css(picked)) == 1
  tab.point_at(css("#roost"), 300.0, 440.0)
  tab.pointer_down()
  tab.pointer_up()
  expect tab.count(css(picked)) == 0 and saved_text(tab) is none
}

test "the keyboard can swap bats and move perches" {
  tab = open_roost()
  tab.press_in(in_roost(:alba), "enter")
  tab.press_in(in_roost(:isla), "space")
  expect lineup(tab) == "IGEHBFCDA"
  tab.press_in("Push the last two perches together", "enter")
  expect tab.is_visible("Pull the last two perches apart")
  expect left_of(tab, in_roost(:canela)) - left_of(tab, in_roost(:fresa)) == 118.0
}

test "perches that are together are tied to each other, but each keeps its own ends" {
  tab = open_roost()
  expect tab.count(css(".lashing")) == 0
  for pair in ["first", "last"] { tab.click("Push the {pair} two perches together") }
  woods = tab.bounding_boxes(css(".perch .grip"))
  for gap in 0..2 {
    expect woods[gap + 1].x - (woods[gap].x + woods[gap].width) > 20.0
  }

  expect tab.count(css(".lashing")) == 2
}

test "a bat who's dragged onto another trades places with her" {
  tab = open_roost()
  start_drag(tab, (500.0, 220.0), (175.0, 200.0))
  expect tab.texts(css(".target .name")) == ["Greta"]
  tab.pointer_up()
  expect lineup(tab) == "ABEHGFCDI" and tab.count(css(picked)) == 0
}

test "a drag that's canceled, or ends over nobody, changes nothing" {
  tab = open_roost()
  start_drag(tab, (500.0, 220.0), (175.0, 200.0))
  tab.press("escape")
  tab.pointer_up()
  expect lineup(tab) == "AGEHBFCDI"
  start_drag(tab, (500.0, 220.0), (300.0, 440.0))
  tab.pointer_up()
  expect lineup(tab) == "AGEHBFCDI" and tab.count(css(picked)) == 0
}

test "a bat who's carried about and put back isn't left picked" {
  tab = open_roost()
  start_drag(tab, (500.0, 220.0), (300.0, 440.0))
  wait(1s)
  tab.point_at(css("#roost"), 500.0, 220.0)
  tab.pointer_up()
  expect lineup(tab) == "AGEHBFCDI" and tab.count(css(picked)) == 0
}

test "a perch that's dragged joins one neighbor and leaves the other" {
  tab = open_roost()
  tab.click("Push the first two perches together")
  start_drag(tab, (518.0, 156.0), (570.0, 156.0))
  tab.pointer_up()
  expect tab.is_visible("Push the first two perches together")
  expect tab.is_visible("Pull the last two perches apart")
}

test "the roost fits a phone, where it stays put when a bat is picked, and a finger can drag" {
  tab = open_on(360, 900, none, has_touch: true)
  expect not tab.overflows_horizontally(css("html"))
  before = tab.bounding_box(css("#roost"))

  // Bruma is in the middle of the second row, and Greta is above her.
  tab.finger_down(css("#roost"), 226.0, 420.0)
  wait(1s)
  expect tab.bounding_box(css("#roost")) == before
  tab.finger_move(css("#roost"), 226.0, 170.0)
  tab.finger_up()
  expect tab.count(css("[data-gift=alba-bruma]")) == 1

  // A touch that's interrupted leaves her where she was.
  tab.finger_down(css("#roost"), 226.0, 170.0)
  wait(1s)
  tab.finger_move(css("#roost"), 226.0, 420.0)
  tab.cancel_touch()
  expect tab.count(css("[data-gift=alba-bruma]")) == 1
  tab.tap(in_roost(:bruma))
  tab.tap(in_roost(:haba))
  expect tab.count(css("[data-gift=alba-bruma]")) == 0
}

test "a stream runs from each giver to her taker, with a drop for each portion" {
  tab = open_tab("/")
  expect tab.count(css(".stream")) == 1 and tab.count(css(".foreseen[data-gift=canela-dulce]")) == 1
  swap(tab, :bruma, :greta)
  tab.click("Wait for dawn")
  expect tab.count(css(".stream")) == 2 and tab.count(css(".foreseen")) == 0

  // Alba hangs at 76 and Bruma at 168.
  curve = tab.attribute(css("[data-gift=alba-bruma] .current"), "d") else ""
  expect curve.starts_with("M 76 268 ") and curve.ends_with(" 168 268")
  expect tab.count(css("[data-badge=alba-bruma] .portion")) == 1
  expect tab.count(css(".heart")) == 6
}

test "a bat in care is shown in her blanket until the next dawn" {
  tab = open_tab("/")
  tab.click("Wait for dawn")
  expect tab.texts(css(".bat:has(.swaddled) text")) == ["Bruma", "in care"]
  tab.click("On to night 2")
  expect tab.texts(css(".bat:has(.away) .name")) == ["Bruma"]
  tab.click("Wait for dawn")
  expect tab.count(css(".swaddled")) == 0 and tab.count(css("[data-bat=bruma] .full")) == 5
}

test "a bat who's heading for care is marked until she's provided for" {
  tab = open_tab("/")
  expect tab.texts(css(".bat:has(.plea) text")) == ["1 short", "Bruma"]
  swap(tab, :bruma, :greta)
  expect tab.count(css(".plea")) == 0
}

test "a key that's held down presses a bat just once" {
  tab = open_tab("/")
  tab.press_in(in_roost(:alba), "enter")
  tab.focus(in_roost(:isla))
  tab.key_down("enter")
  tab.key_repeat("enter")
  tab.key_up("enter")
  expect lineup(tab) == "IGEHBFCDA" and tab.count(css(picked)) == 0
}

// A screen reader or a voice command may click without any pointer going down.
test "a click with no pointer picks a bat, even after a drag" {
  tab = open_roost()
  start_drag(tab, (500.0, 220.0), (175.0, 200.0))
  tab.pointer_up()
  wait(1s)
  tab.fire_event(in_roost(:isla), "click")
  expect tab.texts(css("{picked} .name")) == ["Isla"]
}

// What a press can change: the save, and which bats are picked or unlucky.
fn after_press(tab: BrowserTab) -> (Text?, List<Text>) {
  (saved_text(tab), tab.texts(css("[aria-pressed=true] > text")))
}

fn go_back_to(tab: BrowserTab, start: Season) {
  put_save(tab, start)
  tab.reload()
}

// The buttons that are drawn in SVG get none of this from the browser.
test "every way to press a drawn button does what one click does" {
  set_time_limit(120s)
  (start, target) = each(
    (after_nights(1, 0), "Eco"),
    (after_nights(1, 0), "Push the last two perches together"),
    (released(1), "Give Isla a bad night"),
  )
  button = role(:button, target)
  tab = open_saved(start)
  before = after_press(tab)
  tab.click(button)
  expected = after_press(tab)
  expect expected != before

  go_back_to(tab, start)
  tab.fire_event(button, "click")
  expect after_press(tab) == expected
  for (key, repeats) in [("enter", 0), ("enter", 1), ("space", 0), ("space", 1)] {
    go_back_to(tab, start)
    tab.focus(button)
    tab.key_down(key)
    for _ in 0..repeats { tab.key_repeat(key) }
    tab.key_up(key)
    expect after_press(tab) == expected
  }
}
