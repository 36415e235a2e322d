// The Grand Collector's contract, whose quota was eased from 600 units to 550.
import test_tabs { BrowserTab, css }
import ./helpers { best_job, color_at, figures, is_silt, open_game, play }

with test_tabs

fn terms(tab: BrowserTab) -> List<Text> { tab.texts(css(".tally li > span:nth-child(2)")) }
fn verdict(tab: BrowserTab) -> Text { tab.texts(css(".account strong"))[0] }
fn stars(tab: BrowserTab) -> Int { tab.count(css(".report .lit")) }

fn played(district: Str, plans: Str) -> BrowserTab {
  tab = open_game()
  tab.click(district)
  for plan in plans.split_text(", ") { play(tab, plan) }
  tab
}

fn reload(tab: BrowserTab) {
  tab.reload()
  tab.click("The Grand Collector")
}

test "The Grand Collector asks for 550 units, and its other terms are as they were" {
  tab = open_game()
  tab.click("The Grand Collector")
  expect terms(tab)
    == ["Trap at least 550 units", "Spill at most 65 units", "Use at most 180 barrels"]
  expect verdict(tab) == "4 flushes left"
}

test "561 units win with a flush left, also after a reload" {
  plans = "Duchess A 35, Bulldog C 25, Bulldog A 75"
  tab = played("The Grand Collector", plans)
  for _ in 0..2 {
    expect figures(tab) == ["561", "60", "135"] and terms(tab)[0] == "Trap at least 550 units"
    expect stars(tab) == 3 and verdict(tab) == "A splendid job!"
    expect tab.is_disabled("Open the gate")
    expect best_job(tab) == ["3", plans, "Trapped 561, spilled 60, used 135 barrels"]
    reload(tab)
  }
}

// The pit's floor is at 632 and its dashed line is at 580. A quota's worth of silt has its crust
// down to 582, and 550 units of 600 would come no higher than 584.
fn is_full_to_the_line(tab: BrowserTab) -> Bool {
  expect is_silt(color_at(tab, 1100.0, 600.0)) and not is_silt(color_at(tab, 1100.0, 577.0))
  is_silt(color_at(tab, 1100.0, 584.0))
}

test "550 units fill the trap to its line and win, and 549 are one short" {
  plans = "Bulldog A 55, Bulldog C 30, Duchess A 100, Bulldog C 40"
  tab = played("The Grand Collector", plans)
  expect figures(tab) == ["550", "75", "225"] and stars(tab) == 1 and is_full_to_the_line(tab)
  tab.click("Undo")
  play(tab, "Bulldog C 100")
  for _ in 0..2 {
    expect figures(tab) == ["549", "75", "285"] and stars(tab) == 0
    expect verdict(tab) == "Out of flushes, and 1 unit short"
    expect best_job(tab) == ["1", plans, "Trapped 550, spilled 75, used 225 barrels"]
    reload(tab)
  }
}

const greedy_job = "Bulldog A 65, Bulldog C 30, Duchess A 100, Bulldog C 30"

test "trapping the most that each flush can wins two stars" {
  tab = played("The Grand Collector", greedy_job)
  for _ in 0..2 {
    expect figures(tab) == ["589", "61", "225"] and stars(tab) == 2
    expect verdict(tab) == "The quota is met, but too much water was used"
    reload(tab)
  }
}

test "Tanners' Loop still asks for 600 units" {
  tab = played("Tanners' Loop", "Terrier A 55, Duchess A 65")
  expect terms(tab)[0] == "Trap at least 600 units"
  expect figures(tab) == ["629", "10", "120"] and stars(tab) == 3
}
