import test_tabs { css, open_tab, wait }
import ../helpers { at_dawn, is_in_view, open_on, open_saved, put_save }
import ../rules/keeper
import ../rules/season { Season }

with test_tabs

test "the dawn accounts for every portion, and for whoever went without" {
  tab = open_tab("/")
  tab.click("Wait for dawn")
  expect tab.texts(css(".entry"))
    == ["Canela gave Dulce 1 portion", "Bruma was left hungry, and was taken into care"]
  expect tab.texts(css(".footnotes p")) == [
    "Groomed for the first time, and will now share: Alba & Greta, Alba & Eco, Greta & Eco, Haba & Fresa, Canela & Isla, Dulce & Isla.",
    "The roost held 39 portions before sharing, and 39 after.",
  ]
  expect tab.count(css(".passing:has(> :first-child .canela):has(> :last-child .dulce) .full")) == 1
  expect tab.count(css("[data-bat=canela] .full")) == 4
}

test "the dawn lists hand feeding, which adds to the roost before the sharing" {
  tab = open_tab("/")
  tab.click("Hand feed Bruma")
  tab.click("Wait for dawn")
  expect tab.texts(css(".entry")) == ["Canela gave Dulce 1 portion", "You gave Bruma 1 portion"]
  expect tab.texts(css(".total")) == ["The roost held 40 portions before sharing, and 40 after."]
}

test "a dawn says who has come back from care" {
  tab = open_saved(at_dawn(1, 2))
  expect tab.texts(css(".entry")) == ["Alba gave Eco 1 portion", "Fresa gave Haba 1 portion"]
  expect tab.texts(css(".footnotes p")) == [
    "Bruma has recovered, and will hunt again.",
    "The roost held 39 portions before sharing, and 39 after.",
  ]
}

test "on a phone's side, dawn 4 opens at its heading and its first gift" {
  tab = open_on(844, 390, at_dawn(1, 12))
  tab.click("Read dawn 4")
  frame = tab.bounding_box(css("dialog"))
  expect is_in_view(tab, css("dialog h2", text: "Dawn 4"), frame)
  expect is_in_view(tab, css("dialog .entry", text: "Eco gave Alba 1 portion"), frame)
}

test "at 320 wide, the whole of dawn 6's longest row can be read" {
  tab = open_on(320, 568, at_dawn(1, 12))
  tab.click("Read dawn 6")
  tab.scroll_by(css("dialog"), 0.0, 2000.0)
  wait(1s)
  expect is_in_view(
    tab,
    css("dialog .entry", text: "Isla was left hungry, and was taken into care"),
    tab.bounding_box(css("dialog")),
  )
}

test "at 320 wide, no dawn spills out sideways from under the roost either" {
  set_time_limit(120s)
  tab = open_on(320, 568, Season(1), has_touch: true)
  var played = Season(1)
  for choices in keeper.play(1, true).past {
    played.reseat(choices.seating)
    for bat in choices.hand_fed { played.hand_feed(bat) }
    played.wait_for_dawn()
    put_save(tab, played)
    expect not tab.overflows_horizontally(css("html, .ledger, .ledger li"))
    played.leave_dawn()
  }
}
