// Play while storage is full, and what's saved once there's room again.
import random
import test_tabs { BrowserTab, css, open_blank_tab, role, wait }
import ./helpers {
  best_job, district_shown, figures, flush, listed_tries, open_game, planned, plans_in, play,
  stars_in_nav, stars_in_report,
}
import ./saved_text { notebooks_key, plans_text, progress_key, work_key }

with test_tabs

const notice = "Your changes couldn't be saved on this device."

test "the game can be played while nothing can be saved, and the next save catches up" {
  tab = open_game()
  flush(tab, 10)
  tab.set_storage_full(true)
  flush(tab, 15)
  tab.click("Terrier, 32 inches")
  tab.hide()
  wait(1s)
  tab.show()
  wait(1s)
  expect tab.is_visible("1 flush left") and tab.is_checked("Terrier, 32 inches")
  tab.set_storage_full(false)
  tab.type("Water", "20")
  before = tab.texts(css("main"))
  tab.reload()
  expect tab.texts(css("main")) == before and tab.is_checked("Terrier, 32 inches")
}

test "Start over can be undone while nothing can be saved, and the next save keeps the offer" {
  tab = open_game()
  flush(tab, 10)
  tab.set_storage_full(true)
  flush(tab, 15)
  before = tab.texts(css("main"))
  for button in ["Start over", "Undo start over"] { tab.click(button) }
  expect tab.texts(css("main")) == before
  tab.click("Start over")
  tab.set_storage_full(false)
  tab.type("Water", "20")
  tab.reload()
  tab.click("Undo start over")
  expect tab.texts(css("main")) == before
}

test "the notebook works while nothing can be saved, and the next save catches up" {
  tab = open_game()
  tab.set_storage_full(true)
  for barrels in [10, 65] {
    flush(tab, barrels)
    tab.click("Undo")
  }

  tab.click("Bring back best job")
  expect figures(tab) == ["334", "12", "65"]
  tab.click("Undo")
  (listed, best) = (listed_tries(tab), best_job(tab))
  expect listed.size == 2 and best[0] == "3"
  tab.set_storage_full(false)
  tab.type("Water", "20")
  tab.reload()
  expect listed_tries(tab) == listed and best_job(tab) == best
}

test "a tab that couldn't save saves again once there's room, and another tab's work stands" {
  set_time_limit(120s)
  (first, second) = (open_game(), open_game())
  first.set_storage_full(true)
  flush(first, 20)
  expect first.is_visible(notice)
  first.set_storage_full(false)
  flush(second, 30)
  first.click("Dismiss")
  first.click("Pudding Row")
  play(first, "Duchess A 25, Bulldog B 40")
  expect not first.is_visible(notice)
  first.reload()
  expect plans_in(first, :logbook) == ["Duchess A 25", "Bulldog B 40"]
    and figures(first) == ["290", "2", "65"]
  expect stars_in_report(first) == 3
  expect best_job(first)[..2] == ["3", "Duchess A 25, Bulldog B 40"]
  first.click("Mudlark Lane")
  expect plans_in(first, :logbook) == ["Duchess A 30"] and figures(first) == ["0", "2", "30"]
}

test "a flush that can't be saved brings back a notice that was dismissed" {
  tab = open_game()
  tab.set_storage_full(true)
  flush(tab, 20)
  tab.click("Dismiss")
  tab.click("Undo")
  expect not tab.is_visible(notice)
  flush(tab, 30)
  expect tab.is_visible(notice)
}

test "the notice goes at a move that has room, which saves the flush that had none" {
  set_time_limit(120s)
  tab = open_game()
  tab.set_storage_full(true)
  tab.type("Water", "20")
  tab.click("Open the gate")
  tab.set_storage_full(false)
  expect tab.is_visible(notice)
  tab.click(each("Skip to the end", "Bath Street", "Follow the ball"))
  expect not tab.is_visible(notice) and plans_in(open_game(), :logbook) == ["Duchess A 20"]
}

test "a tab that slept through another's save doesn't save over it" {
  tab = open_game()
  tab.set_storage_full(true)
  flush(tab, 20)
  tab.set_storage_full(false)
  theirs = `{"flushes":{"Mudlark Lane":` + plans_text("Duchess A 30") + "}}"
  tab.store(:local, work_key, theirs, is_heard: false)
  tab.type("Water", "45")
  tab.reload()
  expect plans_in(tab, :logbook) == ["Duchess A 30"] and planned(tab) == "Duchess A 45"
}

test "of a best job that couldn't be saved and another tab's, the better one is kept" {
  set_time_limit(120s)
  (first, second) = (open_game(), open_game())
  (unsaved, theirs) = each((65, 75), (75, 65))
  first.set_storage_full(true)
  flush(first, unsaved)
  first.set_storage_full(false)
  flush(second, theirs)
  second.reload()
  expect plans_in(second, :logbook) == ["Duchess A {theirs}"]
    and best_job(second)[1] == "Duchess A 65"
}

test "a tab that couldn't save keeps its tries, and doesn't erase another tab's" {
  (first, second) = (open_game(), open_game())
  first.set_storage_full(true)
  flush(first, 10)
  first.click("Undo")
  first.set_storage_full(false)
  flush(second, 15)
  second.click("Undo")
  flush(first, 20)
  first.click("Undo")
  expect listed_tries(first).size == 3
  expect not first.is_visible(notice)
  second.reload()
  expect listed_tries(second) == listed_tries(first)
  expect listed_tries(second)[1] == "Duchess A It ran out of water after 16 feet. 15 0 0"
}

test "stars that couldn't be saved are saved when they're won again" {
  tab = open_game()
  tab.set_storage_full(true)
  flush(tab, 65)
  expect tab.is_visible(notice)
  tab.set_storage_full(false)
  tab.click("Undo")
  flush(tab, 65)
  tab.click("Undo")
  tab.reload()
  expect stars_in_nav(tab) == [3, 0, 0, 0, 0, 0]
}

// In Mudlark Lane, these many barrels win no stars, two and three.
const tries = [(10, 0), (75, 2), (65, 3)]

test "a win saves the best stars so far, whichever earlier saves failed" {
  set_time_limit(120s)
  (first, second) = (tries[each(0..3)], tries[each(1..3)])
  was_full = each(false, true)
  tab = open_game()
  for ((barrels, _), is_full) in [(first, was_full), (second, false)] {
    tab.set_storage_full(is_full)
    flush(tab, barrels)
    tab.click("Start over")
  }

  tab.reload()
  expect stars_in_nav(tab) == [max(first.1, second.1), 0, 0, 0, 0, 0]
}

test "stars that were won with storage full outlast Start over, and the loss of the saved stars" {
  set_time_limit(120s)
  tab = open_game()
  tab.set_storage_full(true)
  flush(tab, 65)
  expect figures(tab) == ["334", "12", "65"] and stars_in_nav(tab)[0] == 3
  tab.set_storage_full(false)
  tab.click("Start over")
  flush(tab, 20)
  for visit in 0..2 {
    tab.reload()
    expect stars_in_nav(tab) == [3, 0, 0, 0, 0, 0] and plans_in(tab, :logbook) == ["Duchess A 20"]
    expect best_job(tab)[1] == "Duchess A 65"
    expect stars_kept_in(tab, progress_key, "visit {visit}") == [3, 0, 0, 0, 0, 0]
    tab.store(:local, progress_key, none, is_heard: false)
  }
}

// What another tab wins in the meantime, and the stars that the two then have between them.
const rivals: List<(Text, List<Text>, List<Int>)> = [
  ("Mudlark Lane", [], [2, 0, 0, 0, 0, 0]),
  ("Mudlark Lane", ["Duchess A 65"], [3, 0, 0, 0, 0, 0]),
  ("Pudding Row", ["Duchess A 25", "Bulldog B 40"], [2, 3, 0, 0, 0, 0]),
]

// The stars that a fresh visit shows if all but one of the saved values have been lost.
fn stars_kept_in(tab: BrowserTab, key: Str, browser: Str) -> List<Int> {
  visitor = open_blank_tab(browser: browser)
  visitor.store(:local, key, tab.stored(:local, key))
  visitor.visit("/")
  stars = stars_in_nav(visitor)
  visitor.close()
  stars
}

test "any move with room saves just the stars that were won, whatever another tab has saved" {
  set_time_limit(120s)
  (place, plans, won) = rivals[each(0..rivals.size)]
  (first, second) = (open_game(), open_game())
  first.set_storage_full(true)
  flush(first, 75)
  first.click("Start over")
  first.set_storage_full(false)
  second.click(place)
  for plan in plans { play(second, plan) }
  if not plans.is_empty() { second.click("Start over") }
  first.click(each("Terrier, 32 inches", "Open the gate", "Bath Street"))
  expect stars_in_nav(first) == won and stars_in_nav(second) == won
  expect stars_kept_in(first, progress_key, "stars alone") == won
  expect stars_kept_in(first, notebooks_key, "best jobs alone") == won
}

const places: List<Text> = ["Mudlark Lane", "Pudding Row"]

// What a tab shows of the work in one district. The planner counts once there has been a move
// there.
data Desk { logbook: List<Text>, plan: Text?, tries: List<Text>, buttons: List<Text> }

fn desks(tab: BrowserTab, has_plan: [Bool]) -> List<Desk> {
  var found = List<Desk>()
  for at, name in places {
    tab.click(name)
    found.push(Desk {
      logbook: plans_in(tab, :logbook),
      plan: if has_plan[at] { planned(tab) } else { none },
      tries: listed_tries(tab),
      buttons: tab.texts(css(".strip button")),
    })
  }

  found
}

// Makes a move that's on offer, and gives true if it was a flush. No two flushes are alike, so
// every move changes what there is to save.
fn make_move(tab: BrowserTab, edit rng: random.Rng, barrels: Int) -> Bool {
  offered = tab.texts(css(".strip button:not(.primary)"))
  if tab.is_enabled("Open the gate") and (offered.is_empty() or rng.below(3) > 0) {
    before = plans_in(tab, :logbook)
    flush(tab, barrels)
    expect plans_in(tab, :logbook) == before + ["Duchess A {barrels}"]
    return true
  }

  tab.click(offered[rng.below(offered.size)])
  false
}

// Whether storage is full for each move. Either tab may make it, in either district.
const spells = [true, false, true, true, false, false, true, true, true, false]

test "in any tab, a move is saved if there's room, and a flush brings the notice if there isn't" {
  set_time_limit(180s)
  var rng = random.new(each(0..4)), has_plan = [false, false]
  tabs = [open_game(), open_game()]
  for turn, is_full in spells {
    (side, place) = (rng.below(2), rng.below(2))
    tab = tabs[side]
    tab.set_storage_full(is_full)
    if tab.is_visible(notice) { tab.click("Dismiss") }
    tab.click(places[place])
    was_flush = make_move(tab, edit rng, 15 + 5 * turn)
    if is_full {
      expect tab.is_visible(notice) or not was_flush
      continue
    }

    expect not tab.is_visible(notice)
    has_plan[place] = true
    shown = desks(tab, has_plan)

    // A fresh visit has only what was saved. The other tab has to show that too, or its next move
    // would be made over this one.
    visitor = open_game()
    expect desks(visitor, has_plan) == shown and desks(tabs[1 - side], has_plan) == shown
    visitor.close()
  }
}

test "the camera's switch is saved at the next move with room, and then reaches other tabs" {
  (first, second) = (open_game(), open_game())
  first.set_storage_full(true)
  first.click("Follow the ball")
  expect first.is_visible(notice) and not first.is_checked("Follow the ball")
  expect second.is_checked("Follow the ball")
  first.set_storage_full(false)
  first.click("Pudding Row")
  for tab in [first, second] {
    expect not tab.is_visible(notice) and not tab.is_checked("Follow the ball")
    tab.reload()
    expect not tab.is_checked("Follow the ball")
  }
}

test "another tab's save ends an unsaved offer of Undo start over at once, and the notice stays" {
  (first, second) = (open_game(), open_game())
  first.set_storage_full(true)
  flush(first, 65)
  first.click("Start over")
  expect first.is_visible("Undo start over")
  first.set_storage_full(false)
  second.click("Pudding Row")
  second.click("Terrier, 32 inches")
  expect not first.is_visible("Undo start over") and first.is_visible(notice)
  second.click("Mudlark Lane")
  for tab in [first, second] {
    expect stars_in_nav(tab) == [3, 0, 0, 0, 0, 0] and best_job(tab)[1] == "Duchess A 65"
    expect listed_tries(tab) == ["Duchess A It reached the trap. 65 334 12"]
  }
}

test "a district that was entered with storage full is kept at the next move with room" {
  tab = open_game()
  tab.set_storage_full(true)
  tab.click("Bath Street")
  expect tab.count(role(:alert)) == 0
  tab.set_storage_full(false)
  tab.type("Water", "35")
  tab.reload()
  expect district_shown(tab) == "Bath Street" and planned(tab) == "Duchess A 35"
}
