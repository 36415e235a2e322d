// The contract's terms, its stars, and the count of silt.
import test_tabs { css, wait }
import ./helpers { account, figures, flush, open_game, stars_in_report, terms, verdict }

with test_tabs

// The tunnels have 18, 26 and 17 cells, at depths of 7, 7 and 2, and the drifts add 40 and 54.
test "the contract starts with all the silt settled" {
  tab = open_game()
  expect terms(tab)
    == ["Trap at least 300 units", "Spill at most 20 units", "Use at most 70 barrels"]
  expect figures(tab) == ["0", "0", "0"] and verdict(tab) == "3 flushes left"
  expect tab.is_visible("436 settled + 0 suspended + 0 trapped = 436")
}

test "the count of silt adds up all the way through a flush" {
  tab = open_game()
  tab.click("Open the gate")
  for _ in 0..6 {
    wait(1500ms)
    counts = tab.texts(css(".census"))[0].words().list().filter_map(word => word.to_int())
    expect counts[1] > 0 and counts[..3].sum() == 436
  }
}

test "a limit that's met exactly keeps its star" {
  tab = open_game()
  flush(tab, 70)
  expect tab.count(css(".tally .lit")) == 3 and tab.count(css(".tally .broken")) == 0
}

test "a quota that's met exactly lights its star, and no star is lit before the win" {
  tab = open_game()
  tab.click("Terrier, 32 inches")
  expect tab.count(css(".tally .lit")) == 0
  flush(tab, 50)
  expect figures(tab)[1] != "0" and tab.count(css(".tally .lit")) == 0
  spilled_before = figures(tab)[1].to_int() else panic("it isn't a number")
  tab.click("Duchess, 56 inches")
  flush(tab, 70)
  expect figures(tab) == ["300", "53", "120"] and tab.count(css(".tally .goal .lit")) == 1
  expect tab.count(css(".tally .lit")) == 1 and stars_in_report(tab) == 1

  // The report is of the latest flush alone.
  expect account(tab).ends_with("It trapped 300 and spilled {53 - spilled_before}.")
}

test "the last district lists each room's spill, and its win leads nowhere" {
  tab = open_game()
  tab.click("The Grand Collector")
  flush(tab, 35)
  tab.click("Bulldog, 44 inches")
  for (gate, barrels) in [("Gate C", 25), ("Gate A", 75)] {
    tab.click(gate)
    flush(tab, barrels)
  }

  expect figures(tab) == ["561", "60", "135"] and verdict(tab) == "A splendid job!"
  expect tab.texts(css(".spill")) == ["13 units in the bakery", "47 units in the wine cellar"]
  expect not tab.is_visible("Next district")
}
