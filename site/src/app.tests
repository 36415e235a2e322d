import test_tabs { css, role }
import ./helpers { open_game }

with test_tabs

test "each district can be visited" {
  tab = open_game()
  expect tab.texts(css("h2")) == ["Mudlark Lane"]
  tab.click("Bath Street")
  expect tab.texts(css("h2")) == ["Bath Street"]
  expect tab.is_visible(role(:img, "A cutaway of the sewer under Bath Street"))
}

test "the rules open and close" {
  tab = open_game()
  tab.click("Rules")
  expect tab.is_visible("How a sewer ball works")
  tab.press("escape")
  expect not tab.is_visible("How a sewer ball works") and tab.is_focused("Rules")
}
