import test_tabs { css, open_tab }

with test_tabs

test "the first evening has three herders on three peaks" {
  tab = open_tab("/")
  expect tab.texts(css(".pasture")) == ["Vreni", "Ueli", "Ladina"]
  expect tab.count(css(".peak")) == 3
}
