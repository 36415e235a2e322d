// Start over, and Undo start over.
import test_tabs { css, wait }
import ./helpers { color_at, figures, flush, is_silt, open_game, plans_in, stars_in_nav, verdict }
import ./model { follow_model }

with test_tabs

test "starting over puts the silt back" {
  tab = open_game()
  flush(tab, 65)
  tab.click("Start over")
  expect figures(tab) == ["0", "0", "0"] and is_silt(color_at(tab, 337.0, 318.0))
  expect tab.is_enabled("Open the gate") and tab.texts(css(".strip button")) == ["Undo start over"]
}

test "starting over brings back the first plan" {
  tab = open_game()
  for barrels in [10, 15] { flush(tab, barrels) }
  tab.click("Start over")
  expect tab.value("Water") == "10"
}

test "Undo start over brings back a win, and Undo then takes one flush at a time" {
  tab = open_game()
  tab.click("Sexton's Close")
  for barrels in [40, 60] { flush(tab, barrels) }
  before = tab.screen()
  expect figures(tab) == ["374", "13", "100"] and not tab.is_visible("Undo start over")
  tab.click("Start over")
  expect figures(tab) == ["0", "0", "0"] and verdict(tab) == "3 flushes left"
  expect not tab.is_visible(css(".logbook")) and tab.value("Water") == "40"
  expect tab.texts(css(".strip button")) == ["Undo start over"]
  tab.click("Undo start over")
  expect figures(tab) == ["374", "13", "100"] and verdict(tab) == "A splendid job!"
  expect plans_in(tab, :logbook) == ["Duchess A 40", "Duchess A 60"] and tab.screen() == before
  tab.click("Undo")
  expect figures(tab) == ["0", "13", "40"] and tab.value("Water") == "60"
  expect plans_in(tab, :logbook) == ["Duchess A 40"]
}

test "Undo start over outlasts a new plan, a visit and a reload, and brings back the old plan" {
  tab = open_game()
  tab.click("Sexton's Close")
  flush(tab, 40)
  tab.click("Bulldog, 44 inches")
  tab.type("Water", "75")
  tab.click("Start over")
  tab.type("Water", "20")
  tab.click("Mudlark Lane")
  expect not tab.is_visible("Undo start over")
  tab.reload()
  tab.click("Sexton's Close")
  tab.click("Undo start over")
  expect figures(tab) == ["0", "13", "40"] and verdict(tab) == "2 flushes left"
  expect tab.is_checked("Bulldog, 44 inches") and tab.value("Water") == "75"
}

test "opening the gate ends the offer to undo Start over, and Undo doesn't renew it" {
  tab = open_game()
  flush(tab, 65)
  expect figures(tab) == ["334", "12", "65"]
  tab.click("Start over")
  flush(tab, 10)
  tab.click("Undo")
  expect figures(tab) == ["0", "0", "0"] and tab.count(css(".strip button")) == 0
  tab.reload()
  expect figures(tab) == ["0", "0", "0"] and tab.count(css(".strip button")) == 0
  expect stars_in_nav(tab)[0] == 3
}

test "tabs share the offer to undo Start over, and each district has its own" {
  first = open_game()
  for _ in 0..3 { flush(first, 10) }
  first.click("Start over")
  first.click("Pudding Row")
  flush(first, 25)
  first.click("Bulldog, 44 inches")
  first.click("Gate B")
  flush(first, 40)
  expect figures(first) == ["290", "2", "65"]
  first.click("Start over")

  second = open_game()
  second.click("Undo start over")
  first.click("Mudlark Lane")
  for tab in [first, second] {
    expect figures(tab) == ["0", "0", "30"]
    expect verdict(tab) == "Out of flushes, and 300 units short"
    tab.click("Pudding Row")
    expect figures(tab) == ["0", "0", "0"]
  }

  first.click("Undo start over")
  expect figures(first) == ["290", "2", "65"] and figures(second) == ["290", "2", "65"]
}

test "Undo start over brings back the cleaned tunnel, and the gate that was chosen" {
  tab = open_game()
  flush(tab, 65)
  tab.click("Start over")
  expect is_silt(color_at(tab, 337.0, 318.0))
  tab.click("Undo start over")
  expect not is_silt(color_at(tab, 337.0, 318.0))

  tab.click("Pudding Row")
  flush(tab, 25)
  tab.click("Gate B")
  tab.click("Start over")
  expect tab.is_checked("Gate A")
  tab.click("Undo start over")
  expect tab.is_checked("Gate B")
}

test "a double click on Start over, or on the button that undoes it, counts once" {
  tab = open_game()
  tab.resize(each(360, 1280), 800)
  for barrels in [10, 15] { flush(tab, barrels) }
  tab.double_click("Start over")
  expect figures(tab)[2] == "0"
  wait(1s)
  tab.double_click("Undo start over")
  expect figures(tab)[2] == "25"
}

test "a flush that's being watched can be cleared and brought back from another tab" {
  (first, second) = (open_game(), open_game())
  first.type("Water", "65")
  first.click("Open the gate")
  wait(1s)
  second.click("Start over")
  expect figures(first)[2] == "0"
  first.click("Undo start over")
  expect figures(first) == ["334", "12", "65"]
  expect first.screen() == second.screen()
}

test "Undo start over brings back the latest job that was cleared, and only once" {
  set_time_limit(120s)
  follow_model([
    :flush_ten, :start_over, :flush_fifteen, :flush_ten, :start_over, :other_district, :flush_ten,
    :undo, :other_district, :other_tab, :undo_start_over, :undo, :start_over, :reload,
    :undo_start_over, :undo,
  ])
}
