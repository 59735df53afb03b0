import test_tabs { css, open_tab }

with test_tabs

test "the map's lines are numbered, with their leading zeros" {
  tab = open_tab("/")
  expect tab.texts(css(".margin.south span")) == ["03", "04", "05", "06", "07", "08"]
  expect tab.texts(css(".margin.west span")) == ["04", "05", "06", "07", "08", "09"]
}
