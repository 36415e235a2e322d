import test_tabs { css }
import ./helpers { figures, flush, open_game, plans_in, rows_in }

with test_tabs

test "the logbook lists each finished flush, and its rows add up to the totals" {
  tab = open_game()
  tab.click("Pudding Row")
  flush(tab, 25)
  tab.click("Bulldog, 44 inches")
  tab.click("Gate B")
  tab.type("Water", "40")
  tab.click("Open the gate")
  expect plans_in(tab, :logbook) == ["Duchess A 25"]
  tab.click("Skip to the end")

  [first, second] = rows_in(tab, :logbook) else panic("there aren't two rows")
  expect first[..3] == ["1", "Duchess", "A"] and first[3].starts_with("It ran out of water")
  expect second[..5] == ["2", "Bulldog", "B", "It reached the trap.", "40"]
  totals = [5, 6, 4].map(at => (first[at].to_int() else 0) + (second[at].to_int() else 0))
  expect totals == [290, 2, 65] and figures(tab) == ["290", "2", "65"]

  tab.click("Start over")
  expect tab.count(css(".logbook")) == 0
}
