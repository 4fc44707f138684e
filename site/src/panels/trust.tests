import test_tabs { BrowserTab, css, open_tab }
import ../helpers { in_roost, reach_third_dawn }

with test_tabs

fn thread(tab: BrowserTab, pair: Str) -> Text? { tab.attribute(css("[data-pair={pair}]"), "class") }

test "the web starts with three families and nobody ready" {
  tab = open_tab("/")
  expect tab.count(css(".thread")) == 3 and tab.count(css(".thread.kin")) == 3
  expect tab.is_visible("0 friendships") and tab.is_visible("0 of 9 ready for a bad night")
}

test "a repaid favor shows in the ledger, the web and the count" {
  tab = open_tab("/")
  reach_third_dawn(tab)
  expect tab.texts(css(".ledger li:has(.new_friendship) .entry")) == ["Haba gave Fresa 1 portion"]
  expect thread(tab, "fresa-haba") == "thread friend"
  expect thread(tab, "alba-eco") == "thread is_owed"
  expect thread(tab, "canela-isla") == "thread groomed"
  expect tab.count(css("[data-pair=alba-isla]")) == 0

  // Fresa now has her mother and a friend.
  expect tab.is_visible("1 friendship") and tab.is_visible("1 of 9 ready for a bad night")
  expect tab.texts(css(".knot.safe")) == ["Fresa"] and tab.count(css(".meter .lit")) == 1
}

test "a bat's profile and the tags over the others say what she remembers" {
  tab = open_tab("/")
  reach_third_dawn(tab)
  tab.click(in_roost(:eco))
  expect tab.texts(css(".detail :is(dt, dd)")) == [
    "Family", "Fresa, her daughter", "Owes", "Alba", "Has groomed", "Bruma",
    "Strangers", "Canela, Dulce, Greta, Haba and Isla",
  ]
  expect tab.texts(css(".relation:not(.stranger)")) == ["is owed", "groomed", "daughter"]
  expect tab.count(css(".thread:not(.faded)")) == 3
}

test "a debt's arrow points at the bat who's owed, and only repaid favors thicken a thread" {
  tab = open_tab("/")
  reach_third_dawn(tab)

  // The thread runs from Alba to Eco, and it's Eco who owes, so the tip is on the side of the
  // start.
  expect tab.attribute(css("[data-pair=alba-eco] .arrow"), "d") == "M 5 -5 L -6 0 L 5 5 Z"
  expect tab.attribute(css("[data-pair=alba-eco] .line"), "style") == "--repaid: 0;"
  expect tab.attribute(css("[data-pair=fresa-haba] .line"), "style") == "--repaid: 1;"
}
