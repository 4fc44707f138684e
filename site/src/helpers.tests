// What the page tests share.
import json
import test_tabs { BoundingBox, BrowserTab, css, open_blank_tab }
import ./rules/bats { Bat }
import ./rules/season { Season, Seed }

// Seasons to start from.

// A season in which this many nights have gone by, and the keeper did nothing.
pub fn after_nights(seed: Seed, nights: Int) -> Season {
  var idle = Season(seed)
  for _ in 0..nights {
    idle.wait_for_dawn()
    idle.leave_dawn()
  }

  idle
}

// The keeper has done nothing, and this night has just ended.
pub fn at_dawn(seed: Seed, night: Int) -> Season {
  var idle = after_nights(seed, night - 1)
  idle.wait_for_dawn()
  idle
}

// The keeper has done nothing, but for pushing all three perches together on this night.
pub fn all_together(seed: Seed, night: Int) -> Season {
  var joined = after_nights(seed, night - 1)
  for gap in 0..2 { joined.set_gap(gap, true) }
  joined
}

pub fn released(seed: Seed) -> Season {
  var over = after_nights(seed, 12)
  over.release()
  over
}

// The save.

const save_key = "season"

// The page takes this for another tab's save.
pub fn put_save(tab: BrowserTab, season: Season, is_heard: Bool = true) {
  tab.store(:local, save_key, json.encode(season), is_heard: is_heard)
}

// A tab that was frozen, or that the keeper came Back to, hasn't heard what other tabs have saved.
pub fn save_unheard(tab: BrowserTab, newer: Season) { put_save(tab, newer, is_heard: false) }

// None erases the save.
pub fn put_save_text(tab: BrowserTab, text: Str?) { tab.store(:local, save_key, text) }

pub fn saved_text(tab: BrowserTab) -> Text? { tab.stored(:local, save_key) }

pub fn saved_in(tab: BrowserTab) -> Season? { json.try_decode<Season>(try saved_text(tab)) }

// What was kept of a save that couldn't be read.
pub fn unread_text(tab: BrowserTab) -> Text? { tab.stored(:local, "{save_key}.unread") }

// Opening the page.

pub fn open_saved(season: Season, address: Str = "/") -> BrowserTab {
  open_text(json.encode(season), address: address)
}

pub fn open_text(text: Str, address: Str = "/") -> BrowserTab {
  tab = open_blank_tab()
  put_save_text(tab, text)
  tab.visit(address)
  tab
}

// It has no page yet. With no motion, everything is in its place at once.
pub fn sized_tab(
  width: Int,
  height: Int,
  has_touch: Bool = false,
  has_motion: Bool = false,
) -> BrowserTab {
  tab = open_blank_tab()
  if has_touch { tab.add_touch_screen() }
  if not has_motion { tab.set_reduced_motion(true) }
  tab.resize(width, height)
  tab
}

// With no season, it's a first visit.
pub fn open_on(
  width: Int,
  height: Int,
  season: Season?,
  address: Str = "/",
  has_touch: Bool = false,
  has_motion: Bool = false,
) -> BrowserTab {
  tab = sized_tab(width, height, has_touch: has_touch, has_motion: has_motion)
  if season is some(saved) { put_save(tab, saved) }
  tab.visit(address)
  tab
}

// The keeper's steps.

pub fn click_each(tab: BrowserTab, labels: [Str]) {
  for label in labels { tab.click(label) }
}

pub fn swap(tab: BrowserTab, bat: Bat, other: Bat) {
  tab.click(in_roost(bat))
  tab.click(in_roost(other))
}

// Ends this night, and goes on to the next.
pub fn pass_night(tab: BrowserTab) {
  tab.click("Wait for dawn")
  tab.click(css(".desk .primary"))
}

pub fn let_them_go(tab: BrowserTab) { click_each(tab, ["Release them", "Let them go"]) }

// Reaches the third dawn, which brings the first friendship:
// 1. Alba feeds Bruma, and Canela feeds Dulce.
// 2. Alba feeds Eco, and Fresa feeds Haba.
// 3. Fresa needs two. Haba repays her with one, and the keeper feeds her and Greta one each.
pub fn reach_third_dawn(tab: BrowserTab) {
  swap(tab, :bruma, :greta)
  pass_night(tab)
  pass_night(tab)
  tab.click("Hand feed Greta")
  tab.click("Hand feed Fresa")
  tab.click("Wait for dawn")
}

// Reading the page.

pub fn in_roost(bat: Bat) -> Text { css(".bat[data-bat={bat.name}]") }

// How far across the picture something is drawn.
pub fn left_of(tab: BrowserTab, target: Str) -> F64 {
  style = tab.attribute(target, "style") else panic("it has no style")
  (_, rest) = style.cut_text("translate: ")
  (x, _) = (rest else panic("it isn't placed")).cut_text("px")
  x.to_float() else panic("its place isn't a number")
}

// The bats' initials as they're drawn, from left to right.
pub fn lineup(tab: BrowserTab) -> Text {
  Bat.all
    .sorted_by(bat => left_of(tab, in_roost(bat)))
    .map(bat => Text(bat.label.first_bytes(1)))
    .join("")
}

// The words at the top of the page that say which season this is.
pub fn season_shown(tab: BrowserTab) -> Text { tab.texts(css(".masthead .season")).join(", ") }

pub fn advice_in(tab: BrowserTab) -> List<Text> { tab.texts(css(".answer :is(li, p)")) }

pub fn members(tab: BrowserTab, site: Str) -> List<Text> {
  tab.texts(css("[data-site={site}] .member b"))
}

// Whether the page warns that a save has failed.
pub fn is_warning(tab: BrowserTab) -> Bool {
  tab.screen().contains("Your changes couldn't be saved on this device.")
}

pub fn whole_window(width: Int, height: Int) -> BoundingBox {
  BoundingBox { x: 0.0, y: 0.0, width: F64(width), height: F64(height) }
}

// Scrolling can stop a fraction of a pixel short, which `overhang` allows for at the bottom.
pub fn is_in_view(tab: BrowserTab, target: Str, frame: BoundingBox, overhang: F64 = 0.0) -> Bool {
  box = tab.bounding_box(target)
  box.x >= frame.x
    and box.x + box.width <= frame.x + frame.width
    and box.y >= frame.y
    and box.y + box.height <= frame.y + frame.height + overhang
}
