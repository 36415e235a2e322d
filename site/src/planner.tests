import test_tabs { css }
import ./picture/layout { Point }
import ./helpers { color_at, colors_now, flush, is_ball, is_water, open_game, play, press_picture }

with test_tabs

test "the forecast follows the ball and the entrance" {
  tab = open_game()
  tab.click("Pudding Row")
  expect tab.is_visible("As the silt lies, it wedges at the narrows, if the water lasts.")
  tab.click("Terrier, 32 inches")
  expect tab.is_visible("As the silt lies, it heads for the bakery, if the water lasts!")
  tab.click("Bulldog, 44 inches")
  expect tab.is_visible("As the silt lies, it heads for the trap, if the water lasts.")
  tab.click("Duchess, 56 inches")
  tab.click("Gate B")
  expect tab.is_visible("The Duchess is too big for gate B.")
}

test "a ball that's too big can't be sent in" {
  tab = open_game()
  tab.click("Bath Street")
  expect tab.is_disabled("Open the gate")
  tab.click("Gate C")
  expect tab.is_enabled("Open the gate")
}

test "a press on a cistern chooses its gate, and another district starts at gate A" {
  tab = open_game()
  tab.click("Bath Street")
  press_picture(tab, 744.0, 400.0)
  expect tab.is_checked("Gate A")
  press_picture(tab, 744.0, 100.0)
  expect tab.is_checked("Gate C")
  tab.click("Mudlark Lane")
  expect tab.is_checked("Gate A")
}

// The cistern's floor is at 148, and its brim is at 64.
test "the cistern fills to the water that's stored" {
  tab = open_game()
  expect is_water(color_at(tab, 80.0, 112.0)) and not is_water(color_at(tab, 80.0, 100.0))
  tab.type("Water", "75")
  expect tab.texts(css("output")) == ["75 barrels"]
  expect is_water(color_at(tab, 80.0, 91.0)) and not is_water(color_at(tab, 80.0, 80.0))
}

test "the drawn route ends in an arrow at the trap, or in a cross at the cellar" {
  tab = open_game()
  expect color_at(tab, 1045.0, 428.0).g == 0xf0 and color_at(tab, 802.0, 570.0).r != 0xff
  tab.click("Terrier, 32 inches")
  expect color_at(tab, 1045.0, 440.0).g != 0xf0 and color_at(tab, 802.0, 570.0).r == 0xff
}

test "the ball waits at the chosen entrance, which can't be changed during a flush" {
  tab = open_game()
  tab.click("Follow the ball")
  tab.click("Tanners' Loop")
  tab.click("Gate B")
  expect is_ball(color_at(tab, 622.0, 302.0)) and not is_ball(color_at(tab, 112.0, 242.0))
  tab.click("Open the gate")
  press_picture(tab, 74.0, 100.0)
  expect tab.is_checked("Gate B")
}

test "the forecast and the drawn route go by the silt that the last flush left" {
  tab = open_game()
  tab.click("Sexton's Close")
  expect tab.is_visible("As the silt lies, it heads for the crypt, if the water lasts!")
  expect color_at(tab, 1045.0, 398.0).g != 0xf0
  flush(tab, 40)
  expect tab.is_visible("As the silt lies, it heads for the trap, if the water lasts.")
  expect color_at(tab, 1045.0, 398.0).g == 0xf0
}

test "a plan that's being made is still there after a look at another district" {
  tab = open_game()
  tab.click("Pudding Row")
  flush(tab, 25)
  tab.click("Bulldog, 44 inches")
  tab.click("Gate B")
  tab.type("Water", "40")
  tab.click("Mudlark Lane")
  tab.click("Pudding Row")
  expect tab.is_checked("Bulldog, 44 inches") and tab.is_checked("Gate B")
  expect tab.value("Water") == "40"
}

type Change = ball | button | cistern | water | undo | start_over

test "however a plan was changed, the page is as it was left after a visit elsewhere or a reload" {
  set_time_limit(120s)
  tab = open_game()
  tab.click("Follow the ball")
  tab.click("Pudding Row")
  for barrels in [10, 15] { flush(tab, barrels) }
  match Change.all[each(0..Change.all.size)] {
    :ball => tab.click("Terrier, 32 inches")
    :button => tab.click("Gate B")
    :cistern => press_picture(tab, 414.0, 100.0)
    :water => tab.type("Water", "35")
    :undo => tab.click("Undo")
    :start_over => tab.click("Start over")
  }

  left = tab.screen()
  tab.click("Mudlark Lane")
  tab.click("Bulldog, 44 inches")
  tab.click("Pudding Row")
  expect tab.screen() == left
  tab.reload()
  expect tab.screen() == left
}

test "a tap on a cistern chooses its gate, but a scroll that starts there or a right click doesn't" {
  tab = open_game()
  tab.resize(360, 700)
  tab.click("Bath Street")
  tab.finger_down(css("canvas"), 210.0, 30.0)
  tab.finger_move(css("canvas"), 210.0, -80.0)
  tab.finger_up()
  expect tab.is_checked("Gate A")
  tab.point_at(css("canvas"), 210.0, 30.0)
  tab.right_click(css("canvas"))
  expect tab.is_checked("Gate A")
  tab.finger_down(css("canvas"), 210.0, 30.0)
  tab.finger_up()
  expect tab.is_checked("Gate C")
}

test "a tried plan's forecast tells what happened, and an untried one's gives nothing away" {
  tab = open_game()
  expect tab.is_visible("As the silt lies, it heads for the trap, if the water lasts.")
  for plan in ["Terrier A 55", "Duchess A 65"] {
    play(tab, plan)
    tab.click("Undo")
  }

  expect tab.texts(css(".forecast:not(.bad)"))
    == ["Tried: it reached the trap. It trapped 334 and spilled 12."]
  tab.click("Terrier A 55")
  expect tab.texts(css(".forecast.bad"))
    == ["Tried: it ran out of water after 38 feet. It trapped 1 and spilled 14."]
  tab.type("Water", "60")
  expect tab.is_visible("As the silt lies, it heads for the wine cellar, if the water lasts!")

  // The same plan is untried from the next position.
  flush(tab, 55)
  expect tab.texts(css(".forecast"))[0].starts_with("As the silt lies")
}

// 38 feet is five cells past the fork, where the floor is at 369.
test "a tried plan's dotted line follows the ball, and ends where it stopped" {
  tab = open_game()
  patch = List.filled_by(60, step => Point { x: 610.0 + F64(step), y: 351.0 })
  play(tab, "Terrier A 55")
  tab.click("Undo")
  expect color_at(tab, 802.0, 570.0).r != 0xff and colors_now(tab, patch).any(it => it.r == 0xff)
  tab.type("Water", "60")
  expect color_at(tab, 802.0, 570.0).r == 0xff and colors_now(tab, patch).all(it => it.r != 0xff)
}

test "a try that ran out of water is a warning, unless it won" {
  tab = open_game()
  play(tab, "Duchess A 60")
  tab.click("Undo")
  expect tab.texts(css(".forecast:not(.bad)"))
    == ["Tried: it ran out of water after 71 feet. It trapped 335 and spilled 11."]
  play(tab, "Duchess A 55")
  tab.click("Undo")
  expect tab.texts(css(".forecast.bad"))
    == ["Tried: it ran out of water after 65 feet. It trapped 211 and spilled 11."]
}
