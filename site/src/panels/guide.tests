import test_tabs { css, open_tab }

with test_tabs

test "the guide opens and closes" {
  tab = open_tab("/")
  tab.click("Guide")
  expect tab.is_visible("Bellies") and tab.is_visible("Links") and tab.is_visible("?season=42")
  tab.click("Back to the bats")
  expect not tab.is_visible("Bellies")
}

test "the guide mentions the advice" {
  tab = open_tab("/")
  tab.click("Guide")
  expect tab.has_text(css("dialog"), "Show me how")
}
