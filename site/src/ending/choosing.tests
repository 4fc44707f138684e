import test_tabs { BrowserTab, css, open_tab }
import ../helpers { advice_in, after_nights, members, open_saved, pass_night, saved_in }
import ../rules/keeper

with test_tabs

fn standing(tab: BrowserTab, bat: Str) -> List<Text> { tab.texts(css("[data-member={bat}] p")) }

test "twelve nights lead to the choice of groups, with the bats as they hung" {
  tab = open_tab("/")
  for _ in 0..12 { pass_night(tab) }
  expect members(tab, "fig") == ["Alba", "Bruma", "Eco", "Greta", "Haba"]
  expect members(tab, "well") == ["Canela", "Dulce", "Fresa", "Isla"]
  expect tab.is_visible("Greta has been nursed back to health, and can travel.")
}

test "each bat's standing follows her group, and the verdict says if a better split exists" {
  // The fig starts with Bruma, Canela, Dulce, Eco and Fresa.
  tab = open_saved(keeper.play(1, true))
  expect standing(tab, "canela") == [
    "Canela goes unfed if Dulce misses too",
    "Can count on Dulce. Parted from Greta, Haba and Isla.",
  ]
  expect standing(tab, "dulce")[0] == "Dulce is safe"
  expect tab.texts(css(".at-risk b")) == ["Bruma", "Canela", "Alba", "Haba"]
  expect tab.is_visible("5 of 9 would be safe. Another split would keep 9 safe.")

  tab.click("Move Dulce to the other site")
  expect standing(tab, "canela")[0] == "Canela has nobody here to feed her"
  expect tab.is_focused("Move Dulce to the other site")
  for bat in ["Canela", "Alba", "Haba"] { tab.click("Move {bat} to the other site") }
  expect tab.is_visible("9 of 9 would be safe. No split does better.")
  expect tab.count(css(".knot.safe")) == 9

  // Of 14 friendships and 3 families, this cuts Alba from Isla, Dulce from Eco, and Haba from
  // three.
  expect tab.count(css(".thread")) == 17 and tab.count(css(".thread.faded")) == 5
}

test "an overfull site holds up the release until a bat is moved out" {
  tab = open_saved(keeper.play(1, true))
  tab.drag(css("[data-member=isla] b"), css("[data-member=canela] b"))
  expect tab.is_visible("6 bats, with room for 5") and tab.is_disabled("Release them")
  tab.reload()
  expect members(tab, "well") == ["Alba", "Greta", "Haba"]
  tab.click("Move Eco to the other site")
  expect tab.is_enabled("Release them")
}

const ask = "Show me how to split the groups"

test "advice moves the fewest bats to a best split, and releases nobody" {
  tab = open_saved(after_nights(1, 12))
  expect tab.is_visible("2 of 9 would be safe. Another split would keep 5 safe.")
  tab.click(ask)
  expect advice_in(tab)
    == ["Move Fresa to the hollow fig.", "Move Greta to the old well.", "5 of 9 would be safe."]
  expect saved_in(tab) == after_nights(1, 12)
  tab.click("Do it")
  expect members(tab, "fig") == ["Alba", "Bruma", "Eco", "Haba", "Fresa"]
  expect tab.is_visible("5 of 9 would be safe. No split does better.") and not tab.is_visible(ask)
  expect tab.is_enabled("Release them")
}

test "advice mends an overfull site, and putting them back restores its order" {
  tab = open_saved(after_nights(1, 12))
  tab.click("Move Fresa to the other site")
  overfull = saved_in(tab)
  tab.click(ask)
  expect advice_in(tab) == ["Move Greta to the old well.", "5 of 9 would be safe."]
  tab.click("Do it")
  expect members(tab, "well") == ["Canela", "Dulce", "Isla", "Greta"]
  tab.click("Put them back")
  expect members(tab, "fig") == ["Alba", "Bruma", "Eco", "Greta", "Haba", "Fresa"]
  expect saved_in(tab) == overfull
}

test "advice fills an empty site" {
  tab = open_saved(after_nights(1, 12))
  for bat in ["Canela", "Dulce", "Fresa", "Isla"] { tab.click("Move {bat} to the other site") }
  expect tab.texts(css(".room")) == ["9 bats, with room for 5", "0 bats, with room for 5"]
  expect tab.texts(css(".verdict")) == ["One site is overfull. Move a bat out of it."]
  expect tab.is_disabled("Release them")
  tab.click(ask)
  expect advice_in(tab) == [
    "Move Canela to the old well.",
    "Move Dulce to the old well.",
    "Move Greta to the old well.",
    "Move Isla to the old well.",
    "5 of 9 would be safe.",
  ]
  tab.click("Do it")
  expect tab.is_visible("Done: the bats have changed groups.")
  expect tab.texts(css(".verdict")) == ["5 of 9 would be safe. No split does better."]
}
