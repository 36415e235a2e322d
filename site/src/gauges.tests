import test_tabs { css, wait }
import ./helpers { open_game }
import ./rules/districts { districts }
import ./rules/flush { Plan }

test "the gauges show the forces that the rules work out, at 20 ticks a second" with test_tabs {
  tab = open_game()
  tab.click("Open the gate")
  wait(3s)
  shown = tab.texts(css(".forces .number"))

  plan = Plan { ball: :duchess, entrance: 0, barrels: 50 }
  var flush = Flush.start(districts[0].sewer, districts[0].silt, plan) else panic("it doesn't fit")
  while shown != ["{flush.push()}", "{flush.hold()}"] and not flush.is_over() { flush.tick() }

  // The first frame or two only start the clock.
  expect 50 <= flush.ticks <= 60
}

test "the page says that the ball has stalled exactly when its gauges do" with test_tabs {
  tab = open_game()
  tab.click("Open the gate")
  wait(1s)
  var stalls = 0
  for _ in 0..40 {
    wait(250ms)
    forces = tab.texts(css(".forces .number")).filter_map(text => text.to_int())
    expect tab.is_visible("Stalled") == (forces[0] <= forces[1])
    if forces[0] <= forces[1] { stalls += 1 }
  }

  expect 0 < stalls < 40
}
