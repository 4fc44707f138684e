import test_tabs { BrowserTab, css, open_tab }
import ../helpers {
  click_each, let_them_go, open_saved, pass_night, put_save, released, saved_in, season_shown,
}
import ../rules/keeper
import ../rules/season { Season }

with test_tabs

// The fig gets Bruma, Eco, Fresa, Alba and Haba, and the well gets Greta, Isla, Dulce and Canela.
fn release_well() -> BrowserTab {
  tab = open_saved(keeper.play(1, true))
  for bat in ["Dulce", "Canela", "Alba", "Haba"] { tab.click("Move {bat} to the other site") }
  let_them_go(tab)
  tab
}

// Nobody moves and nobody is hand fed.
fn release_neglected() -> BrowserTab { open_saved(released(1)) }

test "a well kept roost wins every star, and that outlasts a reload" {
  tab = release_well()
  tab.reload()
  expect tab.is_visible("One bad night leaves nobody out")
  expect tab.texts(css(".summary")) == [
    "They left with 14 friendships. Whichever two of a group come home two portions short, the others will feed them.",
  ]
  expect tab.texts(css(".honors .won p"))
    == ["9 of 9 are safe", "0 stays in care", "4 of 6 portions left"]
  expect tab.texts(css(".ending")) == ["Nobody is left out.", "Nobody is left out."]
}

test "exactly half the feed is enough for its star" {
  tab = open_saved(keeper.play(2, true))
  let_them_go(tab)
  expect tab.texts(css(".honors .won p")).last() == "3 of 6 portions left"
}

test "less than half the feed loses its star, though nobody needed care" {
  tab = open_saved(keeper.play(8, true))
  let_them_go(tab)
  expect tab.texts(css(".honors .won p")).last() == "0 stays in care"
  expect tab.texts(css(".honors p")).last() == "2 of 6 portions left"
}

test "the keeper can try any two bats' bad night" {
  tab = release_well()
  for bat in ["Greta", "Isla", "Canela", "Dulce"] { tab.click("Give {bat} a bad night") }

  // Isla is a friend of both and Greta of Canela alone, so it takes the two of them.
  expect tab.texts(css("[data-site=well] .story")) == [
    "Canela and Dulce find nothing. Greta gives Canela 2 portions. Isla gives Dulce 2 portions.",
  ]
  expect tab.count(css("[data-badge=greta-canela] .portion")) == 2
  expect tab.count(css("[data-site=well] .full")) == 12

  // The stream starts under Greta, on the far left, and ends under Canela, on the far right.
  curve = tab.attribute(css("[data-gift=greta-canela] .current"), "d") else ""
  expect curve.starts_with("M 139 230 ") and curve.ends_with(" 421 230")
}

test "a neglected roost is told who is left out" {
  tab = release_neglected()

  // The friends are Alba with Eco and Greta, and Haba with Bruma and Fresa. Only Alba and Bruma
  // have two allies in their own group.
  expect tab.is_visible("2 of 9 can weather a bad night")
  expect tab.texts(css(".summary")) == [
    "They left with 4 friendships. Canela, Dulce, Eco, Fresa, Greta, Haba and Isla need more friends close by.",
  ]
  expect tab.texts(css(".honors p"))
    == ["2 of 9 are safe", "13 stays in care", "6 of 6 portions left, but bats went without"]
  expect tab.count(css(".won")) == 0
  expect tab.texts(css("[data-site=well] .ending"))
    == ["Canela and Dulce are left out, and taken into care by the field team."]
}

test "the table adds up each bat's season, with the most generous first" {
  tab = release_neglected()

  // Canela gave Dulce 1, 2, 1 and 2 and Isla 1 and 1. Dulce gave her 2 twice, and once nobody did.
  expect tab.texts(css("tbody tr:first-child td")) == ["Canela", "3", "8", "4", "0", "1"]
  expect tab.texts(css("tbody td:nth-child(3)"))[..3] == ["8", "8", "7"]
  kept = release_well()
  expect kept.texts(css("tbody td:nth-child(5)", text: "1")).size == 2
}

test "the table has padding at its sides" {
  tab = release_neglected()
  whole = tab.bounding_box(css("table"))
  first = tab.bounding_box(css("tbody tr:first-child .who"))
  last = tab.bounding_box(css("th:last-child button > span"))
  expect first.x - whole.x >= 12.0 and whole.x + whole.width - (last.x + last.width) >= 12.0

  tab.resize(390, 800)
  (panel, window) = (tab.bounding_box(css(".records")), tab.bounding_box(css(".data-table")))
  expect panel.x + panel.width - (window.x + window.width) >= 12.0
}

test "a new season has new luck, and trying again has the same" {
  tab = release_well()
  click_each(tab, ["Start a new season", "On to the next season"])
  expect tab.is_visible("Night 1: A dark night") and saved_in(tab)?.seed == 2
  again = release_well()
  click_each(again, ["Try this one again", "Back to night 1"])
  expect again.is_visible("Night 1: A dark night") and saved_in(again)?.seed == 1
}

test "the last season is followed by the first" {
  tab = open_saved(keeper.play(season.last_seed, false))
  let_them_go(tab)
  click_each(tab, ["Start a new season", "On to the next season"])
  expect saved_in(tab)?.seed == 1
}

// Where a test's page is served. A tab is opened by what follows it.
const origin = "https://page.test"

fn link_in(tab: BrowserTab) -> Text { tab.texts(css(".share code")).join(" ") }

test "the report's link opens its season in another browser, with none of the moves" {
  set_time_limit(120s)
  tab = open_tab("/?season=9999")
  for _ in 0..12 { pass_night(tab) }
  let_them_go(tab)
  expect season_shown(tab) == "Season 9999" and link_in(tab) == "{origin}/?season=9999"

  other = open_tab(link_in(tab).replace(origin, ""), browser: "other")
  expect season_shown(other) == "Season 9999" and other.is_visible("Night 1: A dark night")
  expect saved_in(other) == Season(9999)

  click_each(tab, ["Start a new season", "On to the next season"])
  expect season_shown(tab) == "Season 1"
  tab.reload()
  expect season_shown(tab) == "Season 1"
}

test "the link is to the report that's on the screen, whatever the page was opened by" {
  tab = open_saved(released(10), address: "/?from=chat&season=42#top")
  tab.click("Stay in season 10")
  expect link_in(tab) == "{origin}/?season=10"
  put_save(tab, released(7))
  expect link_in(tab) == "{origin}/?season=7" and season_shown(tab) == "Season 7"
}

test "the whole link fits a phone" {
  tab = open_saved(released(9999))
  tab.resize(320, 800)
  box = tab.bounding_box(css(".share code"))
  expect box.x + box.width <= 320.0 and not tab.overflows_horizontally(css(".share code"))
}
