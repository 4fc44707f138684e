import test_tabs { css, open_tab }

with test_tabs

test "the first night shows nine bats, two of them a portion short" {
  tab = open_tab("/")
  expect tab.count(css(".bat")) == 9
  expect tab.texts(css(".bat:has(.needed) .name")) == ["Bruma", "Dulce"]
  expect tab.count(css("[data-bat=bruma] .full")) == 2
  expect tab.count(css("[data-bat=alba] .full")) == 5
}
