import test_tabs { BrowserTab, css, open_tab }
import ../helpers { after_nights, in_roost, lineup, open_saved, pass_night, saved_in, swap }
import ../rules/bats { Bat }

with test_tabs

fn case_of(tab: BrowserTab, bat: Bat) -> List<Text> {
  tab.texts(css("[data-case={bat.name}] :is(h3, p, li)"))
}

fn hints_for(tab: BrowserTab, bat: Bat) -> List<Text> {
  tab.texts(css("[data-case={bat.name}] .hint"))
}

test "each case says what will happen, and follows the keeper's moves" {
  tab = open_tab("/")
  expect case_of(tab, :bruma)
    == ["Bruma needs 1", "1 short: she'd go into care", "Alba would share, but can't reach her."]
  expect case_of(tab, :dulce) == ["Dulce needs 1", "She'll reach tomorrow", "1 from Canela family"]
  tab.click("Push the first two perches together")
  expect case_of(tab, :bruma) == ["Bruma needs 1", "She'll reach tomorrow", "1 from Alba family"]
}

test "hand feeding replaces a gift, and can be taken back" {
  tab = open_tab("/")
  tab.click("Hand feed Dulce")
  expect case_of(tab, :dulce)[2..] == ["1 from you, which earns no trust"]
  expect tab.is_disabled("Hand feed Dulce") and tab.count(css("[data-bat=dulce] .full")) == 3
  tab.click("Take back from Dulce")
  expect case_of(tab, :dulce)[2..] == ["1 from Canela family"]
}

test "the dawn accounts for every portion, and for whoever went without" {
  tab = open_tab("/")
  tab.click("Wait for dawn")
  expect tab.texts(css(".entry"))
    == ["Canela gave Dulce 1 portion", "Bruma was left hungry, and was taken into care"]
  expect tab.texts(css(".footnotes p")) == [
    "Groomed for the first time, and will now share: Alba & Greta, Alba & Eco, Greta & Eco, Haba & Fresa, Canela & Isla, Dulce & Isla.",
    "The roost held 39 portions before sharing, and 39 after.",
  ]
  expect tab.count(css(".passing:has(> :first-child .canela):has(> :last-child .dulce) .full")) == 1
  expect tab.count(css("[data-bat=canela] .full")) == 4
  tab.click("On to night 2")
  expect tab.has_text(css(".advice"), "widen the circle. Bruma is in care tonight.")
  for _ in 0..3 { pass_night(tab) }
  expect tab.is_visible("Alba, Bruma and Canela found no meal. Haba is in care tonight.")
}

test "the dawn lists hand feeding, which adds to the roost before the sharing" {
  tab = open_tab("/")
  tab.click("Hand feed Bruma")
  tab.click("Wait for dawn")
  expect tab.texts(css(".entry")) == ["Canela gave Dulce 1 portion", "You gave Bruma 1 portion"]
  expect tab.texts(css(".total")) == ["The roost held 40 portions before sharing, and 40 after."]
}

test "a double click doesn't skip the dawn, and nobody can be moved then" {
  tab = open_tab("/")
  tab.double_click("Wait for dawn")
  expect tab.is_focused("On to night 2")
  swap(tab, :alba, :isla)
  expect lineup(tab) == "AGEHBFCDI"
}

test "Space and Enter don't end a night that has just been reopened" {
  tab = open_saved(after_nights(1, 4))
  tab.resize(390, 800)
  tab.reload()
  for key in ["space", "space", "space", "enter"] { tab.press(key) }
  expect saved_in(tab) == after_nights(1, 4) and tab.is_visible("Night 5: Moonlight")
}

test "the keys go on from a dawn, but it takes a Tab to end the next night" {
  tab = open_tab("/")
  tab.click("Wait for dawn")
  expect tab.is_focused("On to night 2")
  for _ in 0..2 { tab.press("enter") }
  expect tab.is_focused(css("h2", text: "Night 2: A dark night"))
  for key in ["tab", "enter"] { tab.press(key) }
  expect tab.is_visible("Dawn 2: Who gave what to whom") and tab.is_focused("On to night 3")
}

test "a bat who was picked before dawn isn't swapped by the next night's first press" {
  tab = open_tab("/")
  tab.click(in_roost(:alba))
  expect tab.is_visible("Choose a bat to trade places with Alba.")
  pass_night(tab)
  tab.click(in_roost(:isla))
  expect lineup(tab) == "AGEHBFCDI"
}

test "a bat who's in care isn't suggested as a helper" {
  tab = open_tab("/")

  // On the second night, Haba is parted from Fresa and goes into care.
  pass_night(tab)
  swap(tab, :haba, :isla)
  pass_night(tab)

  // Haba and Isla have both groomed Fresa, but only Isla is there to ask.
  swap(tab, :isla, :canela)
  expect tab.texts(css("[data-case=fresa] .hint"))
    == ["Eco and Isla would share, but can't reach her."]
}

test "a case doesn't deny help from another perch while that help is coming" {
  tab = open_tab("/")
  for _ in 0..6 { pass_night(tab) }
  swap(tab, :haba, :greta)
  tab.click("Push the first two perches together")
  expect case_of(tab, :fresa) == [
    "Fresa needs 3",
    "1 short: she'd go into care",
    "2 from Haba friends",
    "No seating is enough: she needs at least 1 more from you.",
  ]
}

test "a case says when a helper feeds someone else first, and when only the keeper can help" {
  tab = open_saved(after_nights(1, 5))
  expect hints_for(tab, :isla) == ["Canela feeds Dulce first."]
  expect hints_for(tab, :dulce) == ["No seating is enough: she needs at least 1 more from you."]
  tab.click("Hand feed Dulce")
  expect case_of(tab, :dulce)[1] == "She'll reach tomorrow" and hints_for(tab, :dulce).is_empty()
  expect hints_for(tab, :isla) == ["Canela feeds Dulce first."]
  tab.click("Hand feed Dulce")
  expect tab.texts(css("[data-case=isla] .sources span:first-child")) == ["1 from Canela"]
}

test "a helper who's out of reach isn't offered as though she'd be enough" {
  tab = open_saved(after_nights(9, 10))
  one_more = "No seating is enough: she needs at least 1 more from you."
  expect case_of(tab, :fresa)[1] == "3 short: she'd go into care"
  expect hints_for(tab, :fresa) == ["Eco would share, but can't reach her.", one_more]
  expect hints_for(tab, :bruma) == ["No seating is enough: she needs at least 3 more from you."]
  for pair in ["first", "last"] { tab.click("Push the {pair} two perches together") }
  expect hints_for(tab, :fresa) == ["Eco feeds Alba first.", one_more]
  tab.click("Hand feed Fresa")
  expect case_of(tab, :fresa)[1] == "2 short: she'd go into care"
  expect hints_for(tab, :fresa) == ["Eco feeds Alba first."]
}
