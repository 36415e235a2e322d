import random
import test_tabs { BrowserTab, Role, becomes_true, role, wait }
import ./helpers {
  account, best_job, district_shown, figures, flush, make_plan, open_game, planned, plans_in, play,
  stars_in_nav,
}
import ./saved_text { bookmark_key }

with test_tabs

fn barrels_used(tab: BrowserTab) -> Text { figures(tab)[2] }

test "Undo and Start over touch only the district that's showing" {
  tab = open_game()
  flush(tab, 10)
  tab.click("Pudding Row")
  for barrels in [15, 20] { flush(tab, barrels) }
  tab.click("Undo")
  expect barrels_used(tab) == "15"
  tab.click("Start over")
  expect barrels_used(tab) == "0"
  tab.click("Mudlark Lane")
  expect barrels_used(tab) == "10"
}

test "of two flushes under way, only the one that's showing runs, and it shows its ball wedge" {
  tab = open_game()
  tab.click("Open the gate")
  tab.click("Pudding Row")
  tab.type("Water", "80")
  tab.click("Open the gate")
  expect becomes_true(15s, () => tab.is_visible("Wedged"))
  expect becomes_true(15s, () => tab.is_visible("Undo"))
  tab.click("Mudlark Lane")
  expect tab.is_visible("Filling")
}

test "a flush doesn't race ahead to make up for the time that its tab was hidden" {
  tab = open_game()
  tab.click("Open the gate")
  wait(1s)
  tab.hide()
  wait(60s)
  tab.show()
  wait(1s)
  expect tab.is_visible("Skip to the end") and figures(tab)[0] == "0"
}

test "a job that's half done is still there after a reload, and can be undone" {
  tab = open_game()
  for barrels in [10, 15] { flush(tab, barrels) }
  before = tab.screen()
  tab.reload()
  expect barrels_used(tab) == "25" and tab.screen() == before
  tab.click("Undo")
  expect barrels_used(tab) == "10" and tab.value("Water") == "15"
}

test "a reload keeps the plan that was carried into the next district" {
  tab = open_game()
  flush(tab, 65)
  tab.click("Next district")
  tab.reload()
  expect district_shown(tab) == "Pudding Row" and planned(tab) == "Duchess A 65"
}

test "each tab stays in its own district at a reload, and a fresh visit opens the first with no star" {
  set_time_limit(120s)
  (first, second) = (open_game(), open_game())
  first.click("Bath Street")
  play(first, "Terrier A 55")
  second.click("Sexton's Close")
  for tab in [first, second] { tab.reload() }
  expect district_shown(first) == "Bath Street" and figures(first) == ["140", "0", "55"]
  expect first.is_visible("2 flushes left") and district_shown(second) == "Sexton's Close"
  expect district_shown(open_game()) == "Mudlark Lane"
}

test "a fresh visit opens the first district with no star, even in a tab that was elsewhere" {
  tab = open_game()
  flush(tab, 65)
  tab.click("Bath Street")
  tab.visit("/")
  expect district_shown(tab) == "Pudding Row" and planned(tab) == "Duchess A 50"
}

test "a reload doesn't make a carried plan the district's own" {
  tab = open_game()
  tab.click("Pudding Row")
  tab.reload()
  tab.click("Mudlark Lane")
  tab.click("Terrier, 32 inches")
  tab.type("Water", "35")
  tab.click("Pudding Row")
  expect planned(tab) == "Terrier A 35"
}

test "a district that was entered with storage full is kept at the next move with room" {
  tab = open_game()
  tab.set_storage_full(true)
  tab.click("Bath Street")
  expect tab.count(role(:alert)) == 0
  tab.set_storage_full(false)
  tab.type("Water", "35")
  tab.reload()
  expect district_shown(tab) == "Bath Street" and planned(tab) == "Duchess A 35"
}

const controls: List<Text> = [
  "Terrier, 32 inches", "Bulldog, 44 inches", "Gate B", "Water", "Open the gate", "Undo",
  "Start over", "Mudlark Lane", "Pudding Row", "Tanners' Loop", "Bath Street",
]

fn is_offered(tab: BrowserTab, control: Str) -> Bool {
  [Role.button, :radio, :field].any(kind => tab.count(role(kind, control)) > 0)
    and tab.is_enabled(control)
}

// A twin in a browser of its own makes the same moves, and is never reloaded.
test "a reload after any move changes nothing, either then or in the districts that follow" {
  set_time_limit(180s)
  var rng = random.new(each(0..3)), moves = controls + controls[..7]
  rng.shuffle(edit moves)
  (tab, twin) = (open_game(), open_game(browser: "twin"))

  // After this win, a fresh visit would open another district.
  for side in [tab, twin] { flush(side, 65) }
  tab.reload()
  for move in moves {
    if not is_offered(twin, move) { continue }
    for side in [tab, twin] {
      if move == "Water" { side.type(move, "35") } else { side.click(move) }
      if move == "Open the gate" { side.click("Skip to the end") }
    }

    tab.reload()
    expect tab.screen() == twin.screen()
  }
}

type Move =
  | flush_ten
  | flush_fifteen
  | undo
  | start_over
  | undo_start_over
  | other_district
  | other_tab
  | reload

fn as_plans(amounts: [Int]) -> List<Text> { amounts.map(barrels => "Duchess A {barrels}") }

// The model has the barrels of each district's flushes, which are all too small to win, and of
// those that Start over took. It also has every run of flushes that there has ever been.
fn follow_model(moves: [Move]) {
  (tabs, names) = ([open_game(), open_game()], ["Mudlark Lane", "Pudding Row"])
  var model: List<List<Int>> = [[], []], taken: List<List<Int>> = [[], []], place = 0, side = 0
  var played: List<List<List<Int>>> = [[], []]
  for move in moves {
    match move {
      :flush_ten | :flush_fifteen => if model[place].size < 3 {
        barrels = if move == :flush_ten { 10 } else { 15 }
        flush(tabs[side], barrels)
        model[place].push(barrels)
        played[place].push(model[place])
        taken[place].clear()
      }
      :undo => if model[place].pop() is not none { tabs[side].click("Undo") }
      :start_over => if not model[place].is_empty() {
        tabs[side].click("Start over")
        taken[place] = replace(edit model[place], [])
      }
      :undo_start_over => if not taken[place].is_empty() {
        tabs[side].click("Undo start over")
        model[place] = replace(edit taken[place], [])
      }
      :other_district => place = 1 - place
      :other_tab => side = 1 - side
      :reload => tabs[side].reload()
    }

    if move != :reload { tabs[side].click(names[place]) }
    expect district_shown(tabs[side]) == names[place]
    expect plans_in(tabs[side], :logbook) == as_plans(model[place])
    expect tabs[side].is_visible("Undo start over") == not taken[place].is_empty()
    expect plans_in(tabs[side], :tries)
      == as_plans([10, 15].filter(it => played[place].has(model[place] + [it])))
  }

  tabs[side].reload()
  expect district_shown(tabs[side]) == names[place]
  for at, name in names {
    tabs[side].click(name)
    expect plans_in(tabs[side], :logbook) == as_plans(model[at])
    expect tabs[side].is_visible("Undo start over") == not taken[at].is_empty()
    expect plans_in(tabs[side], :tries)
      == as_plans([10, 15].filter(it => played[at].has(model[at] + [it])))
  }
}

// Each run takes seconds in Chromium, so this draws a few long ones, with every move twice in each.
test "a flush stays until the player takes it back, through any reloads and tabs" {
  set_time_limit(120s)
  var rng = random.new(each(0..6)), moves = Move.all[..] + Move.all
  rng.shuffle(edit moves)
  follow_model(moves)
}

test "Undo start over brings back the latest job that was cleared, and only once" {
  set_time_limit(120s)
  follow_model([
    :flush_ten, :start_over, :flush_fifteen, :flush_ten, :start_over, :other_district, :flush_ten,
    :undo, :other_district, :other_tab, :undo_start_over, :undo, :start_over, :reload,
    :undo_start_over, :undo,
  ])
}

test "a flush that's being watched can be cleared and brought back from another tab" {
  (first, second) = (open_game(), open_game())
  first.type("Water", "65")
  first.click("Open the gate")
  wait(1s)
  second.click("Start over")
  expect barrels_used(first) == "0"
  first.click("Undo start over")
  expect figures(first) == ["334", "12", "65"]
  expect first.screen() == second.screen()
}

test "a second tab shows the first one's flushes, and doesn't cut short the one being watched" {
  (first, second) = (open_game(), open_game())
  first.click("Terrier, 32 inches")
  first.click("Open the gate")
  wait(1s)
  expect barrels_used(second) == "50" and second.is_checked("Terrier, 32 inches")
  expect first.is_visible("Skip to the end")
}

const winning_jobs: List<Text> = [
  "Duchess A 65",
  "Duchess A 25, Bulldog B 40",
  "Terrier A 55, Duchess A 70",
  "Terrier A 55, Bulldog B 45, Duchess C 25",
  "Duchess A 40, Duchess A 60",
  "Duchess A 35, Bulldog C 25, Bulldog A 75",
]

test "the six districts can be won in order, and a fresh visit then opens the first" {
  set_time_limit(120s)
  tab = open_game()
  for index, plans in winning_jobs {
    if index > 0 { tab.click("Next district") }
    play(tab, plans)
    if index == 1 {
      expect district_shown(tab) == "Pudding Row"
      expect account(tab).contains(", with 1 barrel still behind it.")
    }
  }

  tab.visit("/")
  expect district_shown(tab) == "Mudlark Lane" and tab.is_visible("A splendid job!")
  expect stars_in_nav(tab) == [3, 3, 3, 3, 3, 3]
}

test "a flush that was left running in another district is won at a reload, which stays put" {
  tab = open_game()
  make_plan(tab, "Duchess A 65")
  tab.click("Open the gate")
  tab.click("Bath Street")
  expect stars_in_nav(tab) == [0, 0, 0, 0, 0, 0]
  tab.reload()
  expect district_shown(tab) == "Bath Street" and planned(tab) == "Duchess A 65"
  expect stars_in_nav(tab) == [3, 0, 0, 0, 0, 0]
  tab.click("Mudlark Lane")
  expect figures(tab) == ["334", "12", "65"]
  expect best_job(tab) == ["3", "Duchess A 65", "Trapped 334, spilled 12, used 65 barrels"]
}

test "a tab that can't read where it was opens as a fresh visit does, and loses nothing else" {
  tab = open_game()
  flush(tab, 65)
  tab.click("Bath Street")
  tab.store(:session, bookmark_key, "not a place")
  tab.reload()
  expect district_shown(tab) == "Pudding Row" and planned(tab) == "Duchess A 50"
  expect tab.count(role(:alert)) == 0 and stars_in_nav(tab) == [3, 0, 0, 0, 0, 0]
  tab.click("Mudlark Lane")
  expect figures(tab) == ["334", "12", "65"]
}
