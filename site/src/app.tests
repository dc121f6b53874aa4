import test_tabs { css, open_tab }

test "a case waits among four cabs" with test_tabs {
  tab = open_tab("/")
  expect tab.count(css(".shell")) == 1
  expect tab.texts(css(".sign")) == ["S", "M", "L", "XL"]
}
