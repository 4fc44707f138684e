// Steps and questions that the page tests share.
import json
import test_tabs { BrowserTab, css, open_blank_tab }
import ./rules/bats { Bat }
import ./rules/season { Season, Seed }

pub fn in_roost(bat: Bat) -> Text { css(".bat[data-bat={bat.name}]") }

pub fn swap(tab: BrowserTab, bat: Bat, other: Bat) {
  tab.click(in_roost(bat))
  tab.click(in_roost(other))
}

// How far across the picture something is drawn.
pub fn left_of(tab: BrowserTab, target: Str) -> F64 {
  style = tab.attribute(target, "style") else panic("it has no style")
  (_, rest) = style.cut_text("translate: ")
  (x, _) = (rest else panic("it isn't placed")).cut_text("px")
  x.to_float() else panic("its place isn't a number")
}

// The bats' initials as they're drawn, from left to right.
pub fn lineup(tab: BrowserTab) -> Text {
  Bat.all
    .sorted_by(bat => left_of(tab, in_roost(bat)))
    .map(bat => Text(bat.label.first_bytes(1)))
    .join("")
}

// The words at the top of the page that say which season this is.
pub fn season_shown(tab: BrowserTab) -> Text { tab.texts(css(".masthead .season")).join(", ") }

// Ends this night, and goes on to the next.
pub fn pass_night(tab: BrowserTab) {
  tab.click("Wait for dawn")
  tab.click(css(".desk .primary"))
}

pub fn let_them_go(tab: BrowserTab) {
  tab.click("Release them")
  tab.click("Let them go")
}

// Reaches the third dawn, which brings the first friendship:
// 1. Alba feeds Bruma, and Canela feeds Dulce.
// 2. Alba feeds Eco, and Fresa feeds Haba.
// 3. Fresa needs two. Haba repays her with one, and the keeper feeds her and Greta one each.
pub fn reach_third_dawn(tab: BrowserTab) {
  swap(tab, :bruma, :greta)
  pass_night(tab)
  pass_night(tab)
  tab.click("Hand feed Greta")
  tab.click("Hand feed Fresa")
  tab.click("Wait for dawn")
}

pub fn open_saved(season: Season, address: Str = "/") -> BrowserTab {
  tab = open_blank_tab()
  tab.store(:local, "season", json.encode(season))
  tab.visit(address)
  tab
}

// A season in which this many nights have gone by, and the keeper did nothing.
pub fn after_nights(seed: Seed, nights: Int) -> Season {
  var idle = Season(seed)
  for _ in 0..nights {
    idle.wait_for_dawn()
    idle.leave_dawn()
  }

  idle
}

pub fn released(seed: Seed) -> Season {
  var over = after_nights(seed, 12)
  over.release()
  over
}

pub fn saved_in(tab: BrowserTab) -> Season? {
  json.try_decode<Season>(try tab.stored(:local, "season"))
}
