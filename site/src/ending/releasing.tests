// A release is final. So it comes only after a yes, in just the groups that the question named.
import test_tabs { BrowserTab, css, open_tab, wait }
import ../helpers {
  after_nights, click_each, members, open_on, open_saved, released, save_unheard, saved_in,
  saved_text,
}
import ../rules/bats { Bat }
import ../rules/release { Site }
import ../words { names }

with test_tabs

const title = "Release these groups?"

fn question_in(tab: BrowserTab) -> Text { tab.texts(css("dialog p")).join(" ") }

fn is_choosing(tab: BrowserTab) -> Bool {
  tab.count(css("dialog")) == 0 and tab.is_visible("Who goes with whom?")
}

// A lifted bat's row stays in her own list, wherever it's drawn.
fn is_drawn_at(tab: BrowserTab, bat: Str, site: Str) -> Bool {
  tab.bounding_box(css("[data-member={bat}] b"))
    .overlaps(tab.bounding_box(css("[data-site={site}]")))
}

test "the question names both groups and repeats the verdict, and a yes gives the report" {
  tab = open_saved(after_nights(1, 12))
  tab.click("Release them")
  expect tab.is_visible(title) and tab.is_focused("Not yet")
  expect question_in(tab)
    == "The hollow fig: Alba, Bruma, Eco, Greta and Haba. The old well: Canela, Dulce, Fresa and Isla. 2 of 9 would be safe. Another split would keep 5 safe."
  expect saved_in(tab) == after_nights(1, 12)
  tab.click("Let them go")
  expect tab.is_focused(css("h2", text: "2 of 9 can weather a bad night"))
  expect saved_in(tab) == released(1)
}

test "nothing but a yes releases them" {
  tab = open_saved(after_nights(1, 12))
  (screen, save) = (tab.screen(), saved_text(tab))
  tab.click("Release them")
  match each("enter", "space", "escape", "Not yet", "reload") {
    "Not yet" => tab.click("Not yet")
    "reload" => tab.reload()
    key => tab.press(key)
  }

  expect is_choosing(tab) and tab.screen() == screen and saved_text(tab) == save
}

test "a second press, quick or slow, gets no further than the question" {
  set_time_limit(120s)
  (width, height) = each((844, 390), (667, 375), (320, 568), (390, 800), (761, 400), (1280, 800))
  tab = open_on(width, height, after_nights(1, 12), has_touch: each(false, true), has_motion: true)
  tab.double_click("Release them")
  wait(1s)
  expect tab.is_focused("Not yet") and saved_in(tab) == after_nights(1, 12)

  // However the page is scrolled, the yes isn't under the finger that asked.
  (yes, asked) = (tab.bounding_box("Let them go"), tab.bounding_box(css("main .primary")))
  expect yes.x >= asked.x + asked.width or asked.x >= yes.x + yes.width
}

test "a bat who's still lifted goes back, and is named where she was" {
  tab = open_saved(after_nights(1, 12))
  tab.press_in("Move Alba", "space")
  tab.press("right")
  wait(1s)
  expect is_drawn_at(tab, "alba", "well")
  tab.click("Release them")
  wait(1s)
  expect question_in(tab).starts_with("The hollow fig: Alba, Bruma, Eco, Greta and Haba.")
  expect is_drawn_at(tab, "alba", "fig")
  tab.click("Not yet")
  expect is_drawn_at(tab, "alba", "fig")
  expect saved_in(tab) == after_nights(1, 12) and tab.count(css("main:focus-within")) == 1

  // She joins the end of the well's group, but is named first.
  tab.click("Move Alba to the other site")
  tab.click("Release them")
  expect question_in(tab)
    == "The hollow fig: Bruma, Eco, Greta and Haba. The old well: Alba, Canela, Dulce, Fresa and Isla. 0 of 9 would be safe. Another split would keep 5 safe."
}

test "a bat who's put down by the keys keeps her new place, but is named by the alphabet" {
  tab = open_saved(after_nights(1, 12))
  tab.press_in("Move Alba", "space")
  for key in ["down", "space"] { tab.press(key) }
  tab.reload()
  expect members(tab, "fig") == ["Bruma", "Alba", "Eco", "Greta", "Haba"]
  expect tab.is_visible("2 of 9 would be safe. Another split would keep 5 safe.")
  tab.click("Release them")
  expect question_in(tab).starts_with("The hollow fig: Alba, Bruma, Eco, Greta and Haba.")
}

test "the yes is dropped if another tab has played on meanwhile" {
  tab = open_saved(after_nights(1, 12))
  tab.click("Release them")
  var moved = after_nights(1, 12)
  moved.regroup(:alba, :well, 9)
  if each(false, true) {
    save_unheard(tab, moved)
  } else {
    open_tab("/").click("Move Alba to the other site")
  }

  tab.click("Let them go")
  expect is_choosing(tab) and members(tab, "well").has("Alba") and saved_in(tab) == moved
}

// How a bat may be off her place as "Release them" is pressed.
type Grip = put_down | by_keys | by_handle | by_mouse

fn hold_and_ask(tab: BrowserTab, grip: Grip, bat: Bat) {
  match grip {
    :put_down => tab.click("Move {bat.label} to the other site")
    :by_keys => {
      tab.press_in("Move {bat.label}", "space")
      tab.press("right")
    }
    :by_handle => tab.tap("Move {bat.label}")
    :by_mouse => {
      tab.hover(css("[data-member={bat.name}] b"))
      tab.pointer_down()
      for x in [60.0, 80.0] { tab.point_at(css("[data-site=well] ul"), x, 30.0) }
    }
  }

  wait(1s)
  if grip == :by_mouse { tab.press_in("Release them", "enter") } else { tab.click("Release them") }
  wait(1s)
}

test "however a bat is held, the screen, the question and the release have the same groups" {
  set_time_limit(240s)
  (grip, bat) = (each(Grip.all), each(Bat.alba, Bat.haba))
  var chosen = after_nights(1, 12)
  tab = open_saved(chosen)
  hold_and_ask(tab, grip, bat)
  if grip == :put_down { chosen.regroup(bat, :well, 9) }
  :choosing(groups) = chosen.stage else panic("it's the choice of groups")
  for site in Site.all {
    expect groups.at(site).all(member => is_drawn_at(tab, member.name, site.name))
    named = names(groups.at(site).sorted_by(member => member.label))
    expect question_in(tab).contains("{site.label}: {named}.")
  }

  if grip == :by_mouse { tab.pointer_up() }
  expect saved_in(tab) == chosen
  tab.click("Let them go")
  expect saved_in(tab)?.stage == some(:released(groups))
}

test "whatever another tab does while the question is up, its yes changes nothing" {
  set_time_limit(120s)
  labels: List<Text> = each(
    ["Move Fresa to the other site"],
    ["Move Isla to the other site", "Move Isla to the other site"],
    ["Show me how to split the groups", "Do it", "Put them back"],
    ["Move Alba to the other site", "Release them", "Let them go"],
    ["Start over", "Back to night 1"],
  )
  tab = open_saved(after_nights(1, 12))
  tab.click("Release them")
  other = open_tab("/")
  click_each(other, labels)
  save = saved_in(other)
  tab.click("Let them go")
  expect saved_in(tab) == save and tab.texts(css("#heading")) == other.texts(css("#heading"))
}
