// What earlier pages saved, and what has been damaged. quota.tests has jobs that were saved
// under 600.
import test_tabs
import ./helpers { best_job, district_shown, figures, flush, listed_tries, open_game, stars_in_nav }
import ./saved_text {
  bath_street_gates, grand_collector_gates, notebooks_key, plan_text, plans_text, progress_key,
  work_key,
}

with test_tabs

// What the page saved before Start over could be undone.
const earlier_progress = `{"best":{"Mudlark Lane":2,"Bath Street":3}}`

const earlier_work = `{"flushes":{"Mudlark Lane":[],"Bath Street":`
  + plans_text("Terrier A 55, Bulldog B 45, Duchess C 25", gates: bath_street_gates)
  + `,"The Grand Collector":`
  + plans_text("Bulldog A 30")
  + `},"drafts":{"The Grand Collector":`
  + plan_text("Terrier B 85", gates: grand_collector_gates)
  + "}}"

test "stars, flushes and plans that an earlier page saved still open, and outlast Start over" {
  tab = open_game()
  tab.store(:local, progress_key, earlier_progress)
  tab.store(:local, work_key, earlier_work)
  tab.reload()
  for (name, expected) in [("Bath Street", "600 34 125"), ("The Grand Collector", "0 29 30")] {
    tab.click(name)
    before = tab.screen()
    expect figures(tab).join(" ") == expected
    expect not tab.is_visible("Undo start over")
    for button in ["Start over", "Undo start over"] {
      tab.click(button)
      expect stars_in_nav(tab) == [2, 0, 0, 3, 0, 0]
    }

    expect tab.screen() == before
  }

  expect tab.is_checked("Terrier, 32 inches") and tab.is_checked("Gate B")
  expect tab.value("Water") == "85"
}

test "the flushes that the page saved before it had a notebook count as tries and a best job" {
  tab = open_game()
  plans = plans_text("Duchess A 60, Duchess A 60")
  tab.store(:local, progress_key, `{"best":{"Sexton's Close":3}}`, is_heard: false)
  tab.store(
    :local,
    work_key,
    `{"flushes":{"Sexton's Close":` + plans + `},"drafts":{},"cleared":{}}`,
    is_heard: false,
  )
  tab.reload()
  tab.click("Sexton's Close")
  best: List<Text> = [
    "1",
    "Duchess A 60, Duchess A 60",
    "Trapped 362, spilled 330, used 120 barrels",
  ]
  expect stars_in_nav(tab) == [0, 0, 0, 0, 3, 0] and best_job(tab) == best
  tab.click("Start over")
  expect stars_in_nav(tab) == [0, 0, 0, 0, 3, 0] and best_job(tab) == best
  expect listed_tries(tab) == ["Duchess A It ran out of water after 66 feet. 60 1 330"]
}

test "damaged progress counts as none" {
  tab = open_game()
  tab.store(:local, progress_key, `{"best":{"Mudlark Lane":7}}`)
  tab.visit("/")
  expect stars_in_nav(tab) == [0, 0, 0, 0, 0, 0] and district_shown(tab) == "Mudlark Lane"
}

test "damaged flushes cost no stars, and one at a gate that isn't there is left out" {
  tab = open_game()
  flush(tab, 65)
  tab.store(:local, work_key, `{"flushes":{"Pudding Row":[{"ball":"poodle"}]}}`)
  tab.visit("/")
  expect stars_in_nav(tab) == [3, 0, 0, 0, 0, 0] and tab.is_visible("3 flushes left")

  plans = plans_text("Terrier B 15, Terrier A 15", gates: [0, 99])
  tab.store(:local, work_key, `{"flushes":{"Pudding Row":` + plans + "}}")
  tab.reload()
  expect tab.is_visible("2 flushes left") and tab.is_checked("Terrier, 32 inches")
}

test "a saved plan for a gate that isn't there is ignored" {
  tab = open_game()
  plan = plan_text("Terrier B 15", gates: [0, 1])
  tab.store(:local, work_key, `{"drafts":{"Mudlark Lane":` + plan + "}}")
  tab.reload()
  expect tab.is_checked("Gate A") and tab.is_checked("Duchess, 56 inches")
}

const at_no_gate = plan_text("Terrier A 10", gates: [9])

const damaged_notebooks: List<Text> = [
  `{"notebooks":{"Mudlark La`,
  `{"notebooks":{"Mudlark Lane":{"tries":[{"position":[],"plan":{"ball":"poodle"}}]}}}`,
  `{"notebooks":{"Mudlark Lane":{"best":[`
    + at_no_gate
    + `],"tries":[{"position":[],"plan":`
    + at_no_gate
    + "}]}}}",
]

test "a damaged notebook costs no stars or flushes, and begins again from the logbook" {
  set_time_limit(120s)
  tab = open_game()
  flush(tab, 65)
  tab.store(:local, notebooks_key, damaged_notebooks[each(0..3)])
  if each(false, true) { tab.reload() }
  expect stars_in_nav(tab) == [3, 0, 0, 0, 0, 0] and figures(tab) == ["334", "12", "65"]
  tab.click("Undo")
  expect listed_tries(tab) == ["Duchess A It reached the trap. 65 334 12"]
  expect best_job(tab) == ["3", "Duchess A 65", "Trapped 334, spilled 12, used 65 barrels"]
}

test "damaged flushes cost no tries or best job" {
  tab = open_game()
  flush(tab, 65)
  no_gate = `{"flushes":{"Mudlark Lane":[` + at_no_gate + "]}}"
  tab.store(:local, work_key, each("[", no_gate))
  tab.reload()
  expect listed_tries(tab).size == 1
  tab.click("Bring back best job")
  expect figures(tab) == ["334", "12", "65"]
}
