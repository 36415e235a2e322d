// The Grand Collector's contract, whose quota was eased from 600 units to 550.
import test_tabs { BrowserTab, css }
import ./helpers {
  best_job, color_at, figures, is_silt, listed_tries, open_game, play, stars_in_report, terms,
  verdict,
}
import ./saved_text { grand_collector_gates, notebooks_key, plans_text, work_key }

with test_tabs

fn played(district: Str, plans: Str) -> BrowserTab {
  tab = open_game()
  tab.click(district)
  play(tab, plans)
  tab
}

test "The Grand Collector asks for 550 units, and its other terms are as they were" {
  tab = open_game()
  tab.click("The Grand Collector")
  expect terms(tab)
    == ["Trap at least 550 units", "Spill at most 65 units", "Use at most 180 barrels"]
  expect verdict(tab) == "4 flushes left"
}

test "561 units win with a flush left, also after a reload" {
  plans = "Duchess A 35, Bulldog C 25, Bulldog A 75"
  tab = played("The Grand Collector", plans)
  for _ in 0..2 {
    expect figures(tab) == ["561", "60", "135"] and terms(tab)[0] == "Trap at least 550 units"
    expect stars_in_report(tab) == 3 and verdict(tab) == "A splendid job!"
    expect tab.is_disabled("Open the gate")
    expect best_job(tab) == ["3", plans, "Trapped 561, spilled 60, used 135 barrels"]
    tab.reload()
  }
}

// The pit's floor is at 632 and its dashed line is at 580. A quota's worth of silt has its crust
// down to 582, and 550 units of 600 would come no higher than 584.
fn is_full_to_the_line(tab: BrowserTab) -> Bool {
  expect is_silt(color_at(tab, 1100.0, 600.0)) and not is_silt(color_at(tab, 1100.0, 577.0))
  is_silt(color_at(tab, 1100.0, 584.0))
}

test "550 units fill the trap to its line and win, and 549 are one short" {
  plans = "Bulldog A 55, Bulldog C 30, Duchess A 100, Bulldog C 40"
  tab = played("The Grand Collector", plans)
  expect figures(tab) == ["550", "75", "225"]
    and stars_in_report(tab) == 1
    and is_full_to_the_line(tab)
  tab.click("Undo")
  play(tab, "Bulldog C 100")
  for _ in 0..2 {
    expect figures(tab) == ["549", "75", "285"] and stars_in_report(tab) == 0
    expect verdict(tab) == "Out of flushes, and 1 unit short"
    expect best_job(tab) == ["1", plans, "Trapped 550, spilled 75, used 225 barrels"]
    tab.reload()
  }
}

const greedy_job = "Bulldog A 65, Bulldog C 30, Duchess A 100, Bulldog C 30"

test "trapping the most that each flush can wins two stars" {
  tab = played("The Grand Collector", greedy_job)
  for _ in 0..2 {
    expect figures(tab) == ["589", "61", "225"] and stars_in_report(tab) == 2
    expect verdict(tab) == "The quota is met, but too much water was used"
    tab.reload()
  }
}

test "Tanners' Loop still asks for 600 units" {
  tab = played("Tanners' Loop", "Terrier A 55, Duchess A 65")
  expect terms(tab)[0] == "Trap at least 600 units"
  expect figures(tab) == ["629", "10", "120"] and stars_in_report(tab) == 3
}

// Opens what a page whose quota was 600 saved.
fn open_earlier(key: Str, text: Str) -> BrowserTab {
  tab = open_game()
  tab.click("The Grand Collector")
  tab.store(:local, key, text, is_heard: false)
  tab.reload()
  tab
}

fn earlier_job(plans: Str) -> BrowserTab {
  flushes = `{"The Grand Collector":` + plans_text(plans, gates: grand_collector_gates) + "}"
  open_earlier(work_key, `{"flushes":` + flushes + `,"drafts":{},"cleared":{}}`)
}

// The quota, the figures, the stars and the verdict. A quota of 600 comes with its reason.
fn standing(tab: BrowserTab) -> Text {
  quota = terms(tab)[0].replace("Trap at least ", "")
  expect tab.is_visible("This job began when the quota was 600. Start over, and it's 550.")
    == (quota == "600 units")
  "{quota}: {figures(tab).join(" ")}, {stars_in_report(tab)} stars. {verdict(tab)}"
}

const old_win = "Duchess A 35, Bulldog C 25, Bulldog A 75, Bulldog C 30"
const old_win_text = plans_text(old_win, gates: grand_collector_gates)
const old_win_standing = "600 units: 606 60 165, 3 stars. A splendid job!"

const earlier_jobs: List<(Text, Text)> = [
  (old_win, old_win_standing),
  (greedy_job, "600 units: 589 61 225, 0 stars. Out of flushes, and 11 units short"),
  (
    "Bulldog A 55, Bulldog C 30, Duchess A 100, Bulldog C 100",
    "600 units: 549 75 285, 0 stars. Out of flushes, and 51 units short",
  ),
  ("Duchess A 35, Bulldog C 25, Bulldog A 75", "600 units: 561 60 135, 0 stars. 1 flush left"),
  // These two have the same result under either quota.
  ("Duchess A 35", "550 units: 2 15 35, 0 stars. 3 flushes left"),
  (
    "Duchess A 35, Bulldog C 25, Terrier B 25, Bulldog A 70",
    "550 units: 611 147 155, 2 stars. The quota is met, but too much was spilled",
  ),
]

test "a job that was saved under 600 keeps its result, also through Undo start over" {
  set_time_limit(120s)
  (plans, expected) = earlier_jobs[each(0..earlier_jobs.size)]
  tab = earlier_job(plans)
  expect standing(tab) == expected
  expect tab.count(css("nav .lit")) == stars_in_report(tab)
    and best_job(tab).is_empty() == (stars_in_report(tab) == 0)
  tab.click("Start over")
  expect standing(tab) == "550 units: 0 0 0, 0 stars. 4 flushes left"
  tab.reload()
  tab.click("Undo start over")
  expect standing(tab) == expected
  tab.reload()
  expect standing(tab) == expected
}

test "a job that kept 600 is played on and drawn by it, until Undo takes it under 550" {
  tab = earlier_job(old_win)
  tab.click("Undo")
  tab.reload()
  expect standing(tab) == "600 units: 561 60 135, 0 stars. 1 flush left"
  expect not is_full_to_the_line(tab) and tab.count(css(".tally .lit")) == 0
  expect listed_tries(tab).size == 1
  play(tab, "Bulldog C 30")
  expect standing(tab) == old_win_standing
  for _ in 0..2 { tab.click("Undo") }
  expect terms(tab)[0] == "Trap at least 550 units"
  play(tab, "Bulldog A 75")
  tab.reload()
  expect standing(tab) == "550 units: 561 60 135, 3 stars. A splendid job!"
  expect best_job(tab)[2] == "Trapped 561, spilled 60, used 135 barrels"
}

test "a best job that was won under 600 is listed and brought back whole" {
  book = `{"The Grand Collector":{"tries":[],"best":` + old_win_text + "}}"
  tab = open_earlier(notebooks_key, `{"notebooks":` + book + "}")
  expect best_job(tab) == ["3", old_win, "Trapped 606, spilled 60, used 165 barrels"]
  tab.click("Bring back best job")
  expect standing(tab) == old_win_standing
  tab.reload()
  expect standing(tab) == old_win_standing
}

test "a job that was cleared under 600 comes back whole" {
  cleared = `{"The Grand Collector":{"flushes":` + old_win_text + `,"draft":null}}`
  tab = open_earlier(work_key, `{"flushes":{},"drafts":{},"cleared":` + cleared + "}")
  tab.click("Undo start over")
  expect standing(tab) == old_win_standing
}

test "a tab follows another that plays the same flushes to the new quota" {
  first = earlier_job(greedy_job)
  second = open_game()
  second.click("The Grand Collector")
  second.click("Undo")
  play(second, "Bulldog C 30")
  won = "550 units: 589 61 225, 2 stars. The quota is met, but too much water was used"
  expect standing(first) == won and standing(second) == won

  // A tab that was asleep hears only the last of those saves.
  saved = first.stored(:local, work_key) else panic("nothing was saved")
  first.store(:local, work_key, saved.replace("550", "600"))
  expect stars_in_report(first) == 0
  first.store(:local, work_key, saved)
  expect standing(first) == won
}
