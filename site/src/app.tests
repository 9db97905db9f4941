import test_tabs { css, open_tab, role, wait }

with test_tabs

test "a first visit shows the sample's fullest board" {
  tab = open_tab("/")
  expect tab.count(css("#board .writing path")) == 75
  expect tab.texts(role(:timer)) == ["1:10 / 1:55"]
}
