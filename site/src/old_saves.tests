import test_tabs { css, wait }
import ./helpers {
  best_job, district_shown, figures, flush, listed_tries, open_game, stars_in_nav, stars_in_report,
}
import ./saved_text {
  bath_street_gates, grand_collector_gates, notebooks_key, plan_text, plans_text, progress_key,
  work_key,
}

with test_tabs

test "a district keeps its best stars through worse tries and a reload" {
  tab = open_game()
  flush(tab, 75)
  expect stars_in_nav(tab) == [2, 0, 0, 0, 0, 0]
  for barrels in [65, 80] {
    tab.click("Undo")
    flush(tab, barrels)
    expect stars_in_nav(tab) == [3, 0, 0, 0, 0, 0]
  }

  tab.reload()
  expect stars_in_nav(tab) == [3, 0, 0, 0, 0, 0]
  tab.visit("/")
  expect district_shown(tab) == "Pudding Row"
}

test "a win that's watched to the end is saved too" {
  tab = open_game()
  tab.type("Water", "100")
  tab.click("Open the gate")
  wait(12s)
  expect stars_in_nav(tab) == [2, 0, 0, 0, 0, 0]
}

test "damaged progress counts as none" {
  tab = open_game()
  tab.store(:local, progress_key, `{"best":{"Mudlark Lane":7}}`)
  tab.visit("/")
  expect stars_in_nav(tab) == [0, 0, 0, 0, 0, 0] and district_shown(tab) == "Mudlark Lane"
}

test "a win in one district leaves another's stars alone, even from a second tab" {
  (first, second) = (open_game(), open_game())
  second.click("Pudding Row")
  flush(first, 75)
  flush(second, 25)
  second.click("Bulldog, 44 inches")
  second.click("Gate B")
  flush(second, 40)
  first.reload()
  expect stars_in_nav(first) == [2, 3, 0, 0, 0, 0] and stars_in_nav(second) == [2, 3, 0, 0, 0, 0]
  first.visit("/")
  expect district_shown(first) == "Tanners' Loop"
}

test "stars that couldn't be saved are saved when they're won again" {
  tab = open_game()
  tab.set_storage_full(true)
  flush(tab, 65)
  expect tab.is_visible("Your changes couldn't be saved on this device.")
  tab.set_storage_full(false)
  tab.click("Undo")
  flush(tab, 65)
  tab.click("Undo")
  tab.reload()
  expect stars_in_nav(tab) == [3, 0, 0, 0, 0, 0]
}

// In Mudlark Lane, these many barrels win no stars, two and three.
const tries = [(10, 0), (75, 2), (65, 3)]

test "a win saves the best stars so far, whichever earlier saves failed" {
  set_time_limit(120s)
  (first, second) = (tries[each(0..3)], tries[each(1..3)])
  was_full = each(false, true)
  tab = open_game()
  for ((barrels, _), is_full) in [(first, was_full), (second, false)] {
    tab.set_storage_full(is_full)
    flush(tab, barrels)
    tab.click("Start over")
  }

  tab.reload()
  expect stars_in_nav(tab) == [max(first.1, second.1), 0, 0, 0, 0, 0]
}

test "a flush that's cut short by a reload is played to its end, and its win is saved" {
  tab = open_game()
  tab.type("Water", "65")
  tab.click("Open the gate")
  wait(1s)
  tab.reload()
  expect figures(tab) == ["334", "12", "65"]
  tab.click("Start over")
  tab.reload()
  expect stars_in_nav(tab) == [3, 0, 0, 0, 0, 0]
}

test "damaged flushes cost no stars, and one at a gate that isn't there is left out" {
  tab = open_game()
  flush(tab, 65)
  tab.store(:local, work_key, `{"flushes":{"Pudding Row":[{"ball":"poodle"}]}}`)
  tab.visit("/")
  expect stars_in_nav(tab) == [3, 0, 0, 0, 0, 0] and tab.is_visible("3 flushes left")

  plans = plans_text("Terrier B 15, Terrier A 15", gates: [0, 99])
  tab.store(:local, work_key, `{"flushes":{"Pudding Row":` + plans + "}}")
  tab.reload()
  expect tab.is_visible("2 flushes left") and tab.is_checked("Terrier, 32 inches")
}

test "a saved plan for a gate that isn't there is ignored" {
  tab = open_game()
  plan = plan_text("Terrier B 15", gates: [0, 1])
  tab.store(:local, work_key, `{"drafts":{"Mudlark Lane":` + plan + "}}")
  tab.reload()
  expect tab.is_checked("Gate A") and tab.is_checked("Duchess, 56 inches")
}

test "the game can be played while nothing can be saved, and the next save catches up" {
  tab = open_game()
  flush(tab, 10)
  tab.set_storage_full(true)
  flush(tab, 15)
  tab.click("Terrier, 32 inches")
  tab.hide()
  wait(1s)
  tab.show()
  wait(1s)
  expect tab.is_visible("1 flush left") and tab.is_checked("Terrier, 32 inches")
  tab.set_storage_full(false)
  tab.type("Water", "20")
  before = tab.texts(css("main"))
  tab.reload()
  expect tab.texts(css("main")) == before and tab.is_checked("Terrier, 32 inches")
}

test "Start over can be undone while nothing can be saved, and the next save keeps the offer" {
  tab = open_game()
  flush(tab, 10)
  tab.set_storage_full(true)
  flush(tab, 15)
  before = tab.texts(css("main"))
  for button in ["Start over", "Undo start over"] { tab.click(button) }
  expect tab.texts(css("main")) == before
  tab.click("Start over")
  tab.set_storage_full(false)
  tab.type("Water", "20")
  tab.reload()
  tab.click("Undo start over")
  expect tab.texts(css("main")) == before
}

test "a win that spilled too much has the same figures and its one star after a reload" {
  tab = open_game()
  tab.click("Sexton's Close")
  for _ in 0..2 { flush(tab, 60) }
  before = tab.screen()
  expect figures(tab) == ["362", "330", "120"]
  expect stars_in_report(tab) == 1
  tab.reload()
  expect tab.screen() == before and stars_in_nav(tab) == [0, 0, 0, 0, 1, 0]
}

// What the page saved before Start over could be undone.
const earlier_progress = `{"best":{"Mudlark Lane":2,"Bath Street":3}}`

const earlier_work = `{"flushes":{"Mudlark Lane":[],"Bath Street":`
  + plans_text("Terrier A 55, Bulldog B 45, Duchess C 25", gates: bath_street_gates)
  + `,"The Grand Collector":`
  + plans_text("Bulldog A 30")
  + `},"drafts":{"The Grand Collector":`
  + plan_text("Terrier B 85", gates: grand_collector_gates)
  + "}}"

test "stars, flushes and plans that an earlier page saved still open, and outlast Start over" {
  tab = open_game()
  tab.store(:local, progress_key, earlier_progress)
  tab.store(:local, work_key, earlier_work)
  tab.reload()
  for (name, expected) in [("Bath Street", "600 34 125"), ("The Grand Collector", "0 29 30")] {
    tab.click(name)
    before = tab.screen()
    expect figures(tab).join(" ") == expected
    expect not tab.is_visible("Undo start over")
    for button in ["Start over", "Undo start over"] {
      tab.click(button)
      expect stars_in_nav(tab) == [2, 0, 0, 3, 0, 0]
    }

    expect tab.screen() == before
  }

  expect tab.is_checked("Terrier, 32 inches") and tab.is_checked("Gate B")
  expect tab.value("Water") == "85"
}

test "the flushes that the page saved before it had a notebook count as tries and a best job" {
  tab = open_game()
  plans = plans_text("Duchess A 60, Duchess A 60")
  tab.store(:local, progress_key, `{"best":{"Sexton's Close":3}}`, is_heard: false)
  tab.store(
    :local,
    work_key,
    `{"flushes":{"Sexton's Close":` + plans + `},"drafts":{},"cleared":{}}`,
    is_heard: false,
  )
  tab.reload()
  tab.click("Sexton's Close")
  best: List<Text> = [
    "1",
    "Duchess A 60, Duchess A 60",
    "Trapped 362, spilled 330, used 120 barrels",
  ]
  expect stars_in_nav(tab) == [0, 0, 0, 0, 3, 0] and best_job(tab) == best
  tab.click("Start over")
  expect stars_in_nav(tab) == [0, 0, 0, 0, 3, 0] and best_job(tab) == best
  expect listed_tries(tab) == ["Duchess A It ran out of water after 66 feet. 60 1 330"]
}

const at_no_gate = plan_text("Terrier A 10", gates: [9])

const damaged_notebooks: List<Text> = [
  `{"notebooks":{"Mudlark La`,
  `{"notebooks":{"Mudlark Lane":{"tries":[{"position":[],"plan":{"ball":"poodle"}}]}}}`,
  `{"notebooks":{"Mudlark Lane":{"best":[`
    + at_no_gate
    + `],"tries":[{"position":[],"plan":`
    + at_no_gate
    + "}]}}}",
]

test "a damaged notebook costs no stars or flushes, and begins again from the logbook" {
  set_time_limit(120s)
  tab = open_game()
  flush(tab, 65)
  tab.store(:local, notebooks_key, damaged_notebooks[each(0..3)])
  if each(false, true) { tab.reload() }
  expect stars_in_nav(tab) == [3, 0, 0, 0, 0, 0] and figures(tab) == ["334", "12", "65"]
  tab.click("Undo")
  expect listed_tries(tab) == ["Duchess A It reached the trap. 65 334 12"]
  expect best_job(tab) == ["3", "Duchess A 65", "Trapped 334, spilled 12, used 65 barrels"]
}

test "damaged flushes cost no tries or best job" {
  tab = open_game()
  flush(tab, 65)
  no_gate = `{"flushes":{"Mudlark Lane":[` + at_no_gate + "]}}"
  tab.store(:local, work_key, each("[", no_gate))
  tab.reload()
  expect listed_tries(tab).size == 1
  tab.click("Bring back best job")
  expect figures(tab) == ["334", "12", "65"]
}

test "the notebook works while nothing can be saved, and the next save catches up" {
  tab = open_game()
  tab.set_storage_full(true)
  for barrels in [10, 65] {
    flush(tab, barrels)
    tab.click("Undo")
  }

  tab.click("Bring back best job")
  expect figures(tab) == ["334", "12", "65"]
  tab.click("Undo")
  (listed, best) = (listed_tries(tab), best_job(tab))
  expect listed.size == 2 and best[0] == "3"
  tab.set_storage_full(false)
  tab.type("Water", "20")
  tab.reload()
  expect listed_tries(tab) == listed and best_job(tab) == best
}

test "a tab that couldn't save keeps its tries, and doesn't erase another tab's" {
  (first, second) = (open_game(), open_game())
  first.set_storage_full(true)
  flush(first, 10)
  first.click("Undo")
  first.set_storage_full(false)
  flush(second, 15)
  second.click("Undo")
  flush(first, 20)
  first.click("Undo")
  expect listed_tries(first).size == 3
  expect not first.is_visible("Your changes couldn't be saved on this device.")
  second.reload()
  expect listed_tries(second) == listed_tries(first)
  expect listed_tries(second)[1] == "Duchess A It ran out of water after 16 feet. 15 0 0"
}

test "two tabs that flush at once in different districts both keep their tries" {
  (first, second) = (open_game(), open_game())
  second.click("Pudding Row")
  for tab in [first, second] { tab.type("Water", "10") }
  for tab in [first, second] { tab.click("Open the gate") }
  wait(10s)
  for tab in [first, second] { tab.click("Undo") }
  first.click("Pudding Row")
  second.click("Mudlark Lane")
  expect listed_tries(first).size == 1 and listed_tries(second).size == 1
}
