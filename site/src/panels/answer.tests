// In each of these but the last, the keeper made no move on any earlier night.
import test_tabs { BrowserTab, css, open_tab }
import ../helpers {
  advice_in, after_nights, all_together, lineup, open_saved, pass_night, saved_in, saved_text,
}
import ../rules/season { Season }

with test_tabs

const refusal = "No seating does that without leaving a bat shorter."

fn short_in(tab: BrowserTab) -> List<Text> { tab.texts(css(".bat:has(.plea) text")) }

test "asking changes nothing, Do it makes the move, and Put them back undoes it" {
  tab = open_saved(after_nights(1, 3))
  for pair in ["first", "last"] { tab.click("Push the {pair} two perches together") }
  expect short_in(tab) == ["2 short", "Haba"]
  expect tab.texts(css("[data-case=alba] .ask span"))
    == ["Eco could repay her", "Greta could repay her"]
  save = saved_text(tab)
  tab.click("Show me how Eco could repay Alba")
  expect advice_in(tab) == [
    "Pull the first two perches apart.",
    "Alba and Eco would become friends.",
    "Alba and Greta would become friends.",
  ]
  expect saved_text(tab) == save and not tab.is_visible("Put them back")

  tab.click("Do it")
  expect tab.texts(css("[data-case=alba] .sources span:first-child"))
    == ["1 from Eco", "1 from Greta"]
  expect short_in(tab) == ["1 short", "Haba"] and advice_in(tab).is_empty()
  expect tab.is_visible("Done: Eco will repay Alba.")

  tab.click("Put them back")
  expect saved_text(tab) == save and short_in(tab) == ["2 short", "Haba"]
  expect tab.count(css(".gap.closed")) == 2 and not tab.is_visible("Put them back")
}

test "advice takes a second move to spare another bat, and marks both in the roost" {
  tab = open_saved(all_together(10, 5))
  expect short_in(tab) == ["1 short", "Haba"]
  tab.click("Show me how Greta could repay Eco")
  expect advice_in(tab) == [
    "Swap Alba and Fresa.",
    "Pull the first two perches apart.",
    "Eco and Greta would become friends.",
  ]
  expect tab.texts(css(".bat.advised .name")) == ["Alba", "Fresa"]
  expect tab.name_of(css(".gap:has(.mark)")) == "Pull the first two perches apart"

  tab.click("Do it")
  expect lineup(tab) == "FGEHBACDI" and tab.is_visible("Push the first two perches together")
  expect short_in(tab) == ["1 short", "Haba"] and tab.count(css(".advised, .mark")) == 0
  expect tab.is_visible("Done: Greta will repay Eco.")

  tab.click("Put them back")
  expect tab.count(css("#done")) == 0 and tab.is_visible("Show me how Greta could repay Eco")
}

test "advice that saves a bat says which friendship it would cost" {
  tab = open_saved(after_nights(1, 2))
  expect tab.has_text(css("[data-case=fresa]"), "1 short")
  tab.click("Show me how Fresa could reach tomorrow")
  expect advice_in(tab) == ["Swap Bruma and Eco.", "Fresa and Haba would no longer become friends."]
  tab.click("Do it")
  expect tab.texts(css("[data-case=fresa] .outlook")) == ["She'll reach tomorrow"]
}

test "there's no button if no seating is enough, and no Do it if every way harms a bat" {
  tab = open_saved(after_nights(1, 5))
  expect tab.has_text(css("[data-case=dulce]"), "No seating is enough")
  expect not tab.is_visible("Show me how Dulce could reach tomorrow")
  tab.click("Show me how Isla could reach tomorrow")
  expect advice_in(tab) == [refusal] and tab.texts(css(".answer button")) == ["Not now"]
}

test "hand feeding can open a way, and advice keeps a friendship that's about to be made" {
  tab = open_saved(after_nights(5, 3))
  tab.click("Show me how Isla could repay Canela")
  expect advice_in(tab) == [refusal]
  tab.click("Hand feed Canela")
  expect advice_in(tab).is_empty()
  tab.click("Show me how Isla could repay Canela")
  expect advice_in(tab) == ["Swap Bruma and Dulce.", "Canela and Isla would become friends."]
  tab.click("Do it")
  expect tab.is_visible("Feed: 5 left")
  expect saved_in(tab)?.latest_dawn().roost.bonds.between(:fresa, :haba).is_friendship() == true
}

test "a debtor's words are whole and on one line, even among a storm's four cases" {
  tab = open_saved(after_nights(22, 10))
  (width, height) = each((1280, 800), (390, 800))
  tab.resize(width, height)
  expect tab.count(css(".case")) == 4
  expect tab.texts(css(".ask span")) == ["Isla could repay her", "Bruma could repay her"]
  expect tab.bounding_boxes(css(".ask span")).all(words => words.height < 25.0)
  expect not tab.overflows_horizontally(css("[data-case=fresa]"))
}

test "a keeper who asks on each night of season 1 gets seven answers, and can take two" {
  set_time_limit(120s)
  tab = open_tab("/")
  first_question = css(".case:not(:has(.ask) ~ *) .ask:not(.ask ~ *) button")
  var answers = List<Text>()
  for night in 1..=12 {
    if tab.is_visible(first_question) {
      tab.click(first_question)
      answers.push("{night}. {tab.texts(css(".answer :is(h3, li, p)")).join(" / ")}")
      if tab.is_visible("Do it") { tab.click("Do it") }
    }

    pass_night(tab)
  }

  expect answers == [
    "1. How Bruma could reach tomorrow / Swap Alba and Fresa.",
    "3. How Greta could reach tomorrow / {refusal}",
    "5. How Isla could repay Canela / {refusal}",
    "6. How Isla could reach tomorrow / {refusal}",
    "10. How Haba could reach tomorrow / {refusal}",
    "11. How Isla could repay Canela / {refusal}",
    "12. How Fresa could repay Greta / Swap Alba and Eco. / Fresa and Greta would become friends.",
  ]

  var by_hand = Season(1)
  for night in 1..=12 {
    if night == 1 { by_hand.swap(:alba, :fresa) }
    if night == 12 { by_hand.swap(:alba, :eco) }
    by_hand.wait_for_dawn()
    by_hand.leave_dawn()
  }

  expect saved_in(tab) == by_hand
}
