import test_tabs
import ./helpers { best_job, figures, flush, open_game, planned, plans_in, play }

with test_tabs

test "the best job outlasts worse ones, and comes back to be undone a flush at a time" {
  set_time_limit(120s)
  tab = open_game()
  tab.click("Pudding Row")
  expect best_job(tab).is_empty()
  first: List<Text> = ["3", "Duchess A 30, Bulldog B 40", "Trapped 293, spilled 6, used 70 barrels"]
  cleaner: List<Text> = [
    "3",
    "Duchess A 25, Bulldog B 45",
    "Trapped 290, spilled 2, used 70 barrels",
  ]
  for (plans, best) in [
    ("Duchess A 30, Bulldog B 40", first),
    ("Duchess A 25, Bulldog B 50", first),
    ("Duchess A 25, Bulldog B 45", cleaner),
    ("Duchess A 40", cleaner),
  ] {
    play(tab, plans)
    tab.click("Start over")
    expect best_job(tab) == best
  }

  expect tab.is_visible("Undo start over")
  tab.click("Bring back best job")
  expect figures(tab) == ["290", "2", "70"] and tab.is_visible("A splendid job!")
  expect plans_in(tab, :logbook) == ["Duchess A 25", "Bulldog B 45"]
  tab.click("Undo")
  expect figures(tab) == ["0", "2", "25"] and planned(tab) == "Bulldog B 45"
  tab.click("Undo")
  expect figures(tab) == ["0", "0", "0"] and not tab.is_visible("Undo start over")
}

test "the best job can't be brought back over a flush, and says to start over first" {
  tab = open_game()
  flush(tab, 75)
  expect figures(tab) == ["349", "10", "75"]
  expect best_job(tab) == ["2", "Duchess A 75", "Trapped 349, spilled 10, used 75 barrels"]
  tab.click("Undo")
  expect tab.is_enabled("Bring back best job")
    and not tab.is_visible("Start over first to bring it back.")
  tab.type("Water", "10")
  for button in ["Open the gate", "Skip to the end"] {
    tab.click(button)
    expect tab.is_disabled("Bring back best job")
      and tab.is_visible("Start over first to bring it back.")
  }

  tab.click("Pudding Row")
  expect best_job(tab).is_empty()
}

test "a job that's brought back shows in another tab, and outlasts a reload" {
  (first, second) = (open_game(), open_game())
  flush(first, 65)
  first.click("Start over")
  second.click("Bring back best job")
  expect figures(first) == ["334", "12", "65"]
  first.reload()
  expect first.screen() == second.screen()
}
