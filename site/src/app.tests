import test_tabs { BoundingBox, css, role }
import ./helpers { district_shown, open_game }

with test_tabs

test "each district can be visited" {
  tab = open_game()
  expect district_shown(tab) == "Mudlark Lane"
  tab.click("Bath Street")
  expect district_shown(tab) == "Bath Street"
  expect tab.is_visible(role(:img, "A cutaway of the sewer under Bath Street"))
}

test "the rules open and close" {
  tab = open_game()
  tab.click("Rules")
  expect tab.is_visible("How a sewer ball works")
  expect tab.texts(css("dt"))[5..] == ["Notebook", "Best job", "Foreman"]
  tab.press("escape")
  expect not tab.is_visible("How a sewer ball works") and tab.is_focused("Rules")
}

test "on a phone the rules open at their top" {
  tab = open_game()
  tab.resize(360, 700)
  tab.click("Rules")
  expect is_on_screen(tab.bounding_box(css(".help h2")), 700)
}

test "on a phone nothing sticks out, and the picture is in view when the gate opens" {
  tab = open_game()
  tab.resize(360, 700)
  tab.click("The Grand Collector")
  tab.click("Open the gate")
  (picture, skip) = (tab.bounding_box(css("canvas")), tab.bounding_box("Skip to the end"))
  expect picture.y >= 0.0 and not picture.overlaps(skip)
  tab.click("Skip to the end")
  expect not tab.overflows_horizontally(css("html"))
}

test "on a phone that's held sideways, the picture is in view when the gate opens" {
  tab = open_game()
  tab.resize(740, 340)
  tab.click("Open the gate")
  picture = tab.bounding_box(css("canvas"))
  expect picture.y >= 0.0 and picture.y + picture.height <= 340.0
}

fn is_on_screen(box: BoundingBox, height: Int) -> Bool {
  box.y > -1.0 and box.y + box.height < F64(height) + 1.0
}

test "on any screen, the whole picture and Skip are in view when the gate opens" {
  set_time_limit(120s)
  width = each(320, 568, 700, 900, 932, 1400)
  tab = open_game()
  tab.click("The Grand Collector")
  for height in [320, 430, 575, 700, 1000] {
    tab.resize(width, height)
    tab.click("Open the gate")
    (picture, skip) = (tab.bounding_box(css("canvas")), tab.bounding_box("Skip to the end"))
    expect is_on_screen(picture, height) and is_on_screen(skip, height)
    expect picture.width >= 240.0 and not picture.overlaps(skip)
    expect not tab.overflows_horizontally(css("html"))
    tab.click("Skip to the end")
    expect not tab.overflows_horizontally(css("html"))
    tab.click("Undo")
  }
}

test "random clicking breaks nothing" {
  set_time_limit(120s)
  open_game().run_random_steps(80)
}
