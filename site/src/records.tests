// The stars and tries that outlast a job.
import test_tabs { wait }
import ./helpers {
  district_shown, figures, flush, listed_tries, open_game, stars_in_nav, stars_in_report,
}

with test_tabs

test "a district keeps its best stars through worse tries and a reload" {
  tab = open_game()
  flush(tab, 75)
  expect stars_in_nav(tab) == [2, 0, 0, 0, 0, 0]
  for barrels in [65, 80] {
    tab.click("Undo")
    flush(tab, barrels)
    expect stars_in_nav(tab) == [3, 0, 0, 0, 0, 0]
  }

  tab.reload()
  expect stars_in_nav(tab) == [3, 0, 0, 0, 0, 0]
  tab.visit("/")
  expect district_shown(tab) == "Pudding Row"
}

test "a win that's watched to the end is saved too" {
  tab = open_game()
  tab.type("Water", "100")
  tab.click("Open the gate")
  wait(12s)
  expect stars_in_nav(tab) == [2, 0, 0, 0, 0, 0]
}

test "a flush that's cut short by a reload is played to its end, and its win is saved" {
  tab = open_game()
  tab.type("Water", "65")
  tab.click("Open the gate")
  wait(1s)
  tab.reload()
  expect figures(tab) == ["334", "12", "65"]
  tab.click("Start over")
  tab.reload()
  expect stars_in_nav(tab) == [3, 0, 0, 0, 0, 0]
}

test "a win in one district leaves another's stars alone, even from a second tab" {
  (first, second) = (open_game(), open_game())
  second.click("Pudding Row")
  flush(first, 75)
  flush(second, 25)
  second.click("Bulldog, 44 inches")
  second.click("Gate B")
  flush(second, 40)
  first.reload()
  expect stars_in_nav(first) == [2, 3, 0, 0, 0, 0] and stars_in_nav(second) == [2, 3, 0, 0, 0, 0]
  first.visit("/")
  expect district_shown(first) == "Tanners' Loop"
}

test "a win that spilled too much has the same figures and its one star after a reload" {
  tab = open_game()
  tab.click("Sexton's Close")
  for _ in 0..2 { flush(tab, 60) }
  before = tab.screen()
  expect figures(tab) == ["362", "330", "120"]
  expect stars_in_report(tab) == 1
  tab.reload()
  expect tab.screen() == before and stars_in_nav(tab) == [0, 0, 0, 0, 1, 0]
}

test "two tabs that flush at once in different districts both keep their tries" {
  (first, second) = (open_game(), open_game())
  second.click("Pudding Row")
  for tab in [first, second] { tab.type("Water", "10") }
  for tab in [first, second] { tab.click("Open the gate") }
  wait(10s)
  for tab in [first, second] { tab.click("Undo") }
  first.click("Pudding Row")
  second.click("Mudlark Lane")
  expect listed_tries(first).size == 1 and listed_tries(second).size == 1
}
