import test_tabs { BrowserTab, css, open_tab }
import ../helpers { in_roost, open_saved, pass_night, reach_third_dawn, swap }
import ../rules/keeper

with test_tabs

fn thread(tab: BrowserTab, pair: Str) -> Text? { tab.attribute(css("[data-pair={pair}]"), "class") }

test "the web starts with three families and nobody ready" {
  tab = open_tab("/")
  expect tab.count(css(".thread")) == 3 and tab.count(css(".thread.kin")) == 3
  expect tab.is_visible("0 friendships") and tab.is_visible("0 of 9 ready for a bad night")
}

test "a chance to repay is pointed out when it's being missed" {
  tab = open_tab("/")
  swap(tab, :bruma, :greta)
  for _ in 0..2 { pass_night(tab) }
  expect tab.count(css(".chance")) == 0
  swap(tab, :haba, :isla)
  expect tab.texts(css("[data-case=fresa] .chance"))
    == ["Haba owes her, and could repay it tonight."]

  // Fresa needs two, so the chance lasts until the keeper has given her both.
  tab.click("Hand feed Fresa")
  expect tab.count(css(".chance")) == 1
  tab.click("Hand feed Fresa")
  expect tab.count(css(".chance")) == 0
  tab.click("Take back from Fresa")
  expect tab.count(css(".chance")) == 1
}

test "a chance to repay is pointed out even if it takes two perches" {
  tab = open_saved(keeper.follow(1, """
    GAF+EHI-BDC/d IHF-ABD+CGE IEG+FAC+HBD HAD+CFB-EGI FED-CAI+HGB HCA+BIE+DFG HFI+BED+CGA
    BDA-GIF+CHE/bbe HBD+IEA-FGC BFH-CID-GAE FHA-DIB+CEG/hh
    """))
  expect tab.texts(css("[data-case=haba] .chance"))
    == ["Greta owes her, and could repay it tonight."]

  // Whoever shares a perch with the two would feed Haba first, or eat what Greta has to spare. With
  // six in reach, those others see to each other.
  swap(tab, :greta, :fresa)
  swap(tab, :canela, :isla)
  tab.click("Pull the last two perches apart")
  tab.click("Push the first two perches together")
  expect tab.texts(css("[data-case=haba] .sources li"))
    == ["1 from Greta repaid: new friends", "2 from you, which earns no trust"]
}

test "a repaid favor shows in the ledger, the web and the count" {
  tab = open_tab("/")
  reach_third_dawn(tab)
  expect tab.texts(css(".ledger li:has(.new_friendship) .entry")) == ["Haba gave Fresa 1 portion"]
  expect thread(tab, "fresa-haba") == "thread friend"
  expect thread(tab, "alba-eco") == "thread is_owed"
  expect thread(tab, "canela-isla") == "thread groomed"
  expect tab.count(css("[data-pair=alba-isla]")) == 0

  // Fresa now has her mother and a friend.
  expect tab.is_visible("1 friendship") and tab.is_visible("1 of 9 ready for a bad night")
  expect tab.texts(css(".knot.safe")) == ["Fresa"] and tab.count(css(".meter .lit")) == 1
}

test "a bat's profile and the tags over the others say what she remembers" {
  tab = open_tab("/")
  reach_third_dawn(tab)
  tab.click(in_roost(:eco))
  expect tab.texts(css(".detail :is(dt, dd)")) == [
    "Family", "Fresa, her daughter", "Owes", "Alba", "Has groomed", "Bruma",
    "Strangers", "Canela, Dulce, Greta, Haba and Isla",
  ]
  expect tab.texts(css(".relation:not(.stranger)")) == ["is owed", "groomed", "daughter"]
  expect tab.count(css(".thread:not(.faded)")) == 3
}

test "a debt's arrow points at the bat who's owed, and only repaid favors thicken a thread" {
  tab = open_tab("/")
  reach_third_dawn(tab)

  // The thread runs from Alba to Eco, and it's Eco who owes, so the tip is on the side of the
  // start.
  expect tab.attribute(css("[data-pair=alba-eco] .arrow"), "d") == "M 5 -5 L -6 0 L 5 5 Z"
  expect tab.attribute(css("[data-pair=alba-eco] .line"), "style") == "--repaid: 0;"
  expect tab.attribute(css("[data-pair=fresa-haba] .line"), "style") == "--repaid: 1;"
}
