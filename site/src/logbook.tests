import test_tabs { css }
import ./helpers { flush, open_game }

with test_tabs

test "the logbook lists each finished flush, and its rows add up to the totals" {
  tab = open_game()
  tab.click("Pudding Row")
  flush(tab, 25)
  tab.click("Bulldog, 44 inches")
  tab.click("Gate B")
  tab.type("Water", "40")
  tab.click("Open the gate")
  expect tab.count(css(".logbook tbody tr")) == 1
  tab.click("Skip to the end")

  cells = tab.texts(css(".logbook tbody :is(td, th)"))
  expect cells[..3] == ["1", "Duchess", "A"] and cells[3].starts_with("It ran out of water")
  expect cells[7..12] == ["2", "Bulldog", "B", "It reached the trap.", "40"]
  totals = [5, 6, 4].map(at => (cells[at].to_int() else 0) + (cells[at + 7].to_int() else 0))
  expect totals == [290, 2, 65] and tab.texts(css(".tally strong")) == ["290", "2", "65"]

  tab.click("Start over")
  expect tab.count(css(".logbook")) == 0
}
