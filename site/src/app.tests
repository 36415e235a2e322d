import test_tabs { css, role }
import ./helpers { open_game }

with test_tabs

test "each district can be visited" {
  tab = open_game()
  expect tab.texts(css("h2")) == ["Mudlark Lane"]
  tab.click("Bath Street")
  expect tab.texts(css("h2")) == ["Bath Street"]
  expect tab.is_visible(role(:img, "A cutaway of the sewer under Bath Street"))
}

test "the rules open and close" {
  tab = open_game()
  tab.click("Rules")
  expect tab.is_visible("How a sewer ball works")
  tab.press("escape")
  expect not tab.is_visible("How a sewer ball works") and tab.is_focused("Rules")
}

test "on a phone nothing sticks out, and the picture is in view when the gate opens" {
  tab = open_game()
  tab.resize(360, 700)
  tab.click("The Grand Collector")
  tab.click("Open the gate")
  (picture, skip) = (tab.bounding_box(css("canvas")), tab.bounding_box("Skip to the end"))
  expect picture.y >= 0.0 and not picture.overlaps(skip)
  tab.click("Skip to the end")
  expect not tab.overflows_horizontally(css("html"))
}

test "on a phone that's held sideways, the picture is in view when the gate opens" {
  tab = open_game()
  tab.resize(740, 340)
  tab.click("Open the gate")
  picture = tab.bounding_box(css("canvas"))
  expect picture.y >= 0.0 and picture.y + picture.height <= 340.0
}

test "random clicking breaks nothing" {
  set_time_limit(120s)
  open_game().run_random_steps(80)
}
