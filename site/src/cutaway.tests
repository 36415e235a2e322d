import test_tabs { becomes_true, css, wait }
import ./picture/layout { Course, Point }
import ./rules/districts { districts }
import ./helpers { color_at, colors_now, flush, is_ball, is_silt, is_water, open_game }

with test_tabs

// In Mudlark Lane the floor is at 330 under the first drift, which is 21 inches deep at x = 335.
test "the drift is drawn as deep as it is, and is gone after the ball has passed" {
  tab = open_game()
  expect is_silt(color_at(tab, 337.0, 318.0)) and not is_silt(color_at(tab, 337.0, 306.0))
  expect is_ball(color_at(tab, 112.0, 262.0))
  flush(tab, 65)
  expect not is_silt(color_at(tab, 337.0, 318.0)) and not is_silt(color_at(tab, 337.0, 327.0))
}

// The pit's floor is at 532, and 334 units of a quota of 300 fill it to 474.
test "the trap and the cellar show what reached them" {
  tab = open_game()
  expect not is_silt(color_at(tab, 1100.0, 528.0)) and not is_silt(color_at(tab, 797.0, 610.0))
  flush(tab, 65)
  expect is_silt(color_at(tab, 1100.0, 528.0)) and is_silt(color_at(tab, 797.0, 610.0))
  expect is_silt(color_at(tab, 1100.0, 483.0)) and not is_silt(color_at(tab, 1100.0, 470.0))
  expect not is_silt(color_at(tab, 797.0, 594.0))
}

test "a flush plays out by itself, with stalls and surges on the way" {
  tab = open_game()
  tab.click("Follow the ball")
  tab.type("Water", "30")
  tab.click("Open the gate")
  expect tab.is_disabled("Open the gate") and tab.is_disabled("Water")
  expect tab.texts(css(".forces span")) == ["Water pushes", "0", "Bank holds", "31"]
  expect is_water(color_at(tab, 74.0, 215.0))
  for word in ["Creeping", "Surging", "Stalled"] {
    expect becomes_true(8s, () => tab.is_visible(word))
  }

  expect becomes_true(15s, () => tab.is_enabled("Open the gate"))
}

test "a flush waits while the player is in another district, and goes on with its own ball" {
  tab = open_game()
  tab.click("Open the gate")
  tab.click("Bath Street")
  tab.click("Terrier, 32 inches")
  wait(3s)
  expect not tab.is_visible("Skip to the end")
  tab.click("Mudlark Lane")
  expect tab.is_visible("Filling") and tab.is_checked("Duchess, 56 inches")
  expect becomes_true(3s, () => tab.is_visible("Surging"))
}

// The cistern stays in its place only while the whole sewer is in view.
test "the camera follows the ball unless it's told not to, and that choice is remembered" {
  tab = open_game()
  tab.type("Water", "100")
  tab.click("Open the gate")
  wait(2s)
  expect not is_water(color_at(tab, 80.0, 143.0))
  tab.click("Follow the ball")
  wait(3s)
  expect is_water(color_at(tab, 80.0, 143.0))
  tab.reload()
  expect not tab.is_checked("Follow the ball")
}

test "the camera starts still for someone who wants less motion" {
  tab = open_game()
  expect tab.is_checked("Follow the ball")
  tab.set_reduced_motion(true)
  tab.reload()
  expect not tab.is_checked("Follow the ball")
}

test "the cistern empties as the flush runs, and specks wash down the drain" {
  tab = open_game()
  drain = Course(districts[0].sewer, districts[0].sewer.tunnels[2])
  over_bed = List.filled_by(20, step => drain.at(5.0 + F64(step) / 2.0, 14.0))
  tab.click("Follow the ball")
  tab.type("Water", "80")
  expect colors_now(tab, over_bed).all(color => color.r <= color.b)
  tab.click("Open the gate")
  expect is_water(color_at(tab, 80.0, 100.0))
  expect becomes_true(5s, () => colors_now(tab, over_bed).any(color => color.r > color.b + 10))
  wait(2s)
  expect not is_water(color_at(tab, 80.0, 100.0)) and is_water(color_at(tab, 80.0, 145.0))
}

// Ten barrels take the Duchess seven cells, which puts the top of her ring near x = 273 and y
// = 258.
test "a ring marks where a ball was stranded" {
  tab = open_game()
  patch = List.filled_by(60, step => Point { x: 266.0 + F64(step % 10), y: 255.0 + F64(step / 10) })
  expect not colors_now(tab, patch).any(color => color.r > 130)
  flush(tab, 10)
  wait(500ms)
  expect colors_now(tab, patch).any(color => color.r > 130)
}

test "the ball is drawn on its way along the tunnel" {
  tab = open_game()
  tab.click("Follow the ball")
  tab.click("Open the gate")
  wait(3s)
  main = Course(districts[0].sewer, districts[0].sewer.tunnels[0])
  colors = colors_now(tab, List.filled_by(40, step => main.at(F64(step) / 2.0 - 2.0, 42.0)))
  expect not colors[..16].any(is_ball) and colors[16..].any(is_ball)
}

// Shaft B is at x = 144. The top tunnel runs from 210 to 270 there, and the pipe ends at 334.
test "in The Grand Collector, shaft B and its water pass behind the top tunnel" {
  tab = open_game()
  tab.click("Follow the ball")
  tab.click("The Grand Collector")
  tab.click("Terrier, 32 inches")
  tab.click("Gate B")
  tab.click("Open the gate")
  expect is_water(color_at(tab, 144.0, 370.0))
  [above, inside, below] = colors_now(tab, [192.0, 235.0, 312.0].map(y => Point { x: 144.0, y }))
    else panic("a point has no color")
  expect (below.r, below.g, below.b) == (0x6b, 0x77, 0x80)

  // The chosen gate's lamp warms the iron a little, just under the street.
  expect below.r <= above.r <= below.r + 4 and below.b <= above.b <= below.b + 4
  expect not is_water(inside) and inside.r < 0x40
}
