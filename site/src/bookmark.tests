// Where a tab opens after a reload, and on a fresh visit. test/back.py tries Back.
import random
import test_tabs { BrowserTab, Role, role }
import ./helpers {
  best_job, district_shown, figures, flush, make_plan, open_game, planned, play, stars_in_nav,
}
import ./saved_text { bookmark_key }

with test_tabs

test "a reload keeps the plan that was carried into the next district" {
  tab = open_game()
  flush(tab, 65)
  tab.click("Next district")
  tab.reload()
  expect district_shown(tab) == "Pudding Row" and planned(tab) == "Duchess A 65"
}

test "each tab stays in its own district at a reload, and a fresh visit opens the first with no star" {
  set_time_limit(120s)
  (first, second) = (open_game(), open_game())
  first.click("Bath Street")
  play(first, "Terrier A 55")
  second.click("Sexton's Close")
  for tab in [first, second] { tab.reload() }
  expect district_shown(first) == "Bath Street" and figures(first) == ["140", "0", "55"]
  expect first.is_visible("2 flushes left") and district_shown(second) == "Sexton's Close"
  expect district_shown(open_game()) == "Mudlark Lane"
}

test "a fresh visit opens the first district with no star, even in a tab that was elsewhere" {
  tab = open_game()
  flush(tab, 65)
  tab.click("Bath Street")
  tab.visit("/")
  expect district_shown(tab) == "Pudding Row" and planned(tab) == "Duchess A 50"
}

test "a reload doesn't make a carried plan the district's own" {
  tab = open_game()
  tab.click("Pudding Row")
  tab.reload()
  tab.click("Mudlark Lane")
  tab.click("Terrier, 32 inches")
  tab.type("Water", "35")
  tab.click("Pudding Row")
  expect planned(tab) == "Terrier A 35"
}

test "a flush that was left running in another district is won at a reload, which stays put" {
  tab = open_game()
  make_plan(tab, "Duchess A 65")
  tab.click("Open the gate")
  tab.click("Bath Street")
  expect stars_in_nav(tab) == [0, 0, 0, 0, 0, 0]
  tab.reload()
  expect district_shown(tab) == "Bath Street" and planned(tab) == "Duchess A 65"
  expect stars_in_nav(tab) == [3, 0, 0, 0, 0, 0]
  tab.click("Mudlark Lane")
  expect figures(tab) == ["334", "12", "65"]
  expect best_job(tab) == ["3", "Duchess A 65", "Trapped 334, spilled 12, used 65 barrels"]
}

test "a tab that can't read where it was opens as a fresh visit does, and loses nothing else" {
  tab = open_game()
  flush(tab, 65)
  tab.click("Bath Street")
  tab.store(:session, bookmark_key, "not a place")
  tab.reload()
  expect district_shown(tab) == "Pudding Row" and planned(tab) == "Duchess A 50"
  expect tab.count(role(:alert)) == 0 and stars_in_nav(tab) == [3, 0, 0, 0, 0, 0]
  tab.click("Mudlark Lane")
  expect figures(tab) == ["334", "12", "65"]
}

const controls: List<Text> = [
  "Terrier, 32 inches", "Bulldog, 44 inches", "Gate B", "Water", "Open the gate", "Undo",
  "Start over", "Mudlark Lane", "Pudding Row", "Tanners' Loop", "Bath Street",
]

fn is_offered(tab: BrowserTab, control: Str) -> Bool {
  [Role.button, :radio, :field].any(kind => tab.count(role(kind, control)) > 0)
    and tab.is_enabled(control)
}

// A twin in a browser of its own makes the same moves, and is never reloaded.
test "a reload after any move changes nothing, either then or in the districts that follow" {
  set_time_limit(180s)
  var rng = random.new(each(0..3)), moves = controls + controls[..7]
  rng.shuffle(edit moves)
  (tab, twin) = (open_game(), open_game(browser: "twin"))

  // After this win, a fresh visit would open another district.
  for side in [tab, twin] { flush(side, 65) }
  tab.reload()
  for move in moves {
    if not is_offered(twin, move) { continue }
    for side in [tab, twin] {
      if move == "Water" { side.type(move, "35") } else { side.click(move) }
      if move == "Open the gate" { side.click("Skip to the end") }
    }

    tab.reload()
    expect tab.screen() == twin.screen()
  }
}
