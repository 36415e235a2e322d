import test_tabs { BrowserTab, css, wait }
import ./helpers { flush, open_game }

with test_tabs

fn stars_in_nav(tab: BrowserTab) -> List<Int> {
  List.filled_by(6, index => tab.count(css("nav button:nth-child({index + 1}) .lit")))
}

test "a district keeps its best stars through worse tries and a reload" {
  tab = open_game()
  flush(tab, 75)
  expect stars_in_nav(tab) == [2, 0, 0, 0, 0, 0]
  for barrels in [65, 80] {
    tab.click("Undo")
    flush(tab, barrels)
    expect stars_in_nav(tab) == [3, 0, 0, 0, 0, 0]
  }

  tab.reload()
  expect stars_in_nav(tab) == [3, 0, 0, 0, 0, 0]
  expect tab.texts(css("h2")) == ["Pudding Row"]
}

test "a win that's watched to the end is saved too" {
  tab = open_game()
  tab.type("Water", "100")
  tab.click("Open the gate")
  wait(12s)
  expect stars_in_nav(tab) == [2, 0, 0, 0, 0, 0]
}

test "damaged progress counts as none" {
  tab = open_game()
  tab.store(:local, "sewer-ball-progress", `{"best":{"Mudlark Lane":7}}`)
  tab.reload()
  expect stars_in_nav(tab) == [0, 0, 0, 0, 0, 0] and tab.texts(css("h2")) == ["Mudlark Lane"]
}

test "a win in one district leaves another's stars alone, even from a second tab" {
  (first, second) = (open_game(), open_game())
  second.click("Pudding Row")
  flush(first, 75)
  flush(second, 25)
  second.click("Bulldog, 44 inches")
  second.click("Gate B")
  flush(second, 40)
  first.reload()
  expect stars_in_nav(first) == [2, 3, 0, 0, 0, 0] and stars_in_nav(second) == [2, 3, 0, 0, 0, 0]
  expect first.texts(css("h2")) == ["Tanners' Loop"]
}

test "stars that couldn't be saved are saved when they're won again" {
  tab = open_game()
  tab.set_storage_full(true)
  flush(tab, 65)
  expect tab.is_visible("Your changes couldn't be saved on this device.")
  tab.set_storage_full(false)
  tab.click("Undo")
  flush(tab, 65)
  tab.click("Undo")
  tab.reload()
  expect stars_in_nav(tab) == [3, 0, 0, 0, 0, 0]
}

// In Mudlark Lane, these many barrels win no stars, two and three.
const tries = [(10, 0), (75, 2), (65, 3)]

test "a win saves the best stars so far, whichever earlier saves failed" {
  set_time_limit(120s)
  (first, second) = (tries[each(0..3)], tries[each(1..3)])
  was_full = each(false, true)
  tab = open_game()
  for ((barrels, _), is_full) in [(first, was_full), (second, false)] {
    tab.set_storage_full(is_full)
    flush(tab, barrels)
    tab.click("Start over")
  }

  tab.reload()
  expect stars_in_nav(tab) == [max(first.1, second.1), 0, 0, 0, 0, 0]
}

test "a flush that's cut short by a reload is played to its end, and its win is saved" {
  tab = open_game()
  tab.type("Water", "65")
  tab.click("Open the gate")
  wait(1s)
  tab.reload()
  expect tab.texts(css(".tally strong")) == ["334", "12", "65"]
  tab.click("Start over")
  tab.reload()
  expect stars_in_nav(tab) == [3, 0, 0, 0, 0, 0]
}

test "damaged flushes cost no stars, and one at a gate that isn't there is left out" {
  tab = open_game()
  flush(tab, 65)
  tab.store(:local, "sewer-ball-work", `{"flushes":{"Pudding Row":[{"ball":"poodle"}]}}`)
  tab.reload()
  expect stars_in_nav(tab) == [3, 0, 0, 0, 0, 0] and tab.is_visible("3 flushes left")

  plans = [99, 0].map(gate => `{"ball":"terrier","barrels":15,"entrance":` + "{gate}}")
  tab.store(:local, "sewer-ball-work", `{"flushes":{"Pudding Row":[` + plans.join(",") + "]}}")
  tab.reload()
  expect tab.is_visible("2 flushes left") and tab.is_checked("Terrier, 32 inches")
}

test "a saved plan for a gate that isn't there is ignored" {
  tab = open_game()
  plan = `{"ball":"terrier","entrance":1,"barrels":15}`
  tab.store(:local, "sewer-ball-work", `{"drafts":{"Mudlark Lane":` + plan + "}}")
  tab.reload()
  expect tab.is_checked("Gate A") and tab.is_checked("Duchess, 56 inches")
}

test "the game can be played while nothing can be saved, and the next save catches up" {
  tab = open_game()
  flush(tab, 10)
  tab.set_storage_full(true)
  flush(tab, 15)
  tab.click("Terrier, 32 inches")
  tab.hide()
  wait(1s)
  tab.show()
  wait(1s)
  expect tab.is_visible("1 flush left") and tab.is_checked("Terrier, 32 inches")
  tab.set_storage_full(false)
  tab.type("Water", "20")
  before = tab.texts(css("main"))
  tab.reload()
  expect tab.texts(css("main")) == before and tab.is_checked("Terrier, 32 inches")
}
