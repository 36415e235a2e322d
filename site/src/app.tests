import test_tabs { css, open_tab, role }

with test_tabs

test "each district can be visited" {
  tab = open_tab("/")
  expect tab.texts(css("h2")) == ["Mudlark Lane"]
  tab.click("Bath Street")
  expect tab.texts(css("h2")) == ["Bath Street"]
  expect tab.is_visible(role(:img, "A cutaway of the sewer under Bath Street"))
}
