import random
import test_tabs { BrowserTab, becomes_true, wait }
import ./helpers { account, district_shown, figures, flush, open_game, play, stars_in_nav }
import ./model { Move, follow_model }

with test_tabs

fn barrels_used(tab: BrowserTab) -> Text { figures(tab)[2] }

test "Undo and Start over touch only the district that's showing" {
  tab = open_game()
  flush(tab, 10)
  tab.click("Pudding Row")
  for barrels in [15, 20] { flush(tab, barrels) }
  tab.click("Undo")
  expect barrels_used(tab) == "15"
  tab.click("Start over")
  expect barrels_used(tab) == "0"
  tab.click("Mudlark Lane")
  expect barrels_used(tab) == "10"
}

test "of two flushes under way, only the one that's showing runs, and it shows its ball wedge" {
  tab = open_game()
  tab.click("Open the gate")
  tab.click("Pudding Row")
  tab.type("Water", "80")
  tab.click("Open the gate")
  expect becomes_true(15s, () => tab.is_visible("Wedged"))
  expect becomes_true(15s, () => tab.is_visible("Undo"))
  tab.click("Mudlark Lane")
  expect tab.is_visible("Filling")
}

test "a flush doesn't race ahead to make up for the time that its tab was hidden" {
  tab = open_game()
  tab.click("Open the gate")
  wait(1s)
  tab.hide()
  wait(60s)
  tab.show()
  wait(1s)
  expect tab.is_visible("Skip to the end") and figures(tab)[0] == "0"
}

test "a job that's half done is still there after a reload, and can be undone" {
  tab = open_game()
  for barrels in [10, 15] { flush(tab, barrels) }
  before = tab.screen()
  tab.reload()
  expect barrels_used(tab) == "25" and tab.screen() == before
  tab.click("Undo")
  expect barrels_used(tab) == "10" and tab.value("Water") == "15"
}

// Each run takes seconds in Chromium, so this draws a few long ones, with every move twice in each.
test "a flush stays until the player takes it back, through any reloads and tabs" {
  set_time_limit(120s)
  var rng = random.new(each(0..6)), moves = Move.all[..] + Move.all
  rng.shuffle(edit moves)
  follow_model(moves)
}

test "a second tab shows the first one's flushes, and doesn't cut short the one being watched" {
  (first, second) = (open_game(), open_game())
  first.click("Terrier, 32 inches")
  first.click("Open the gate")
  wait(1s)
  expect barrels_used(second) == "50" and second.is_checked("Terrier, 32 inches")
  expect first.is_visible("Skip to the end")
}

const winning_jobs: List<Text> = [
  "Duchess A 65",
  "Duchess A 25, Bulldog B 40",
  "Terrier A 55, Duchess A 70",
  "Terrier A 55, Bulldog B 45, Duchess C 25",
  "Duchess A 40, Duchess A 60",
  "Duchess A 35, Bulldog C 25, Bulldog A 75",
]

test "the six districts can be won in order, and a fresh visit then opens the first" {
  set_time_limit(120s)
  tab = open_game()
  for index, plans in winning_jobs {
    if index > 0 { tab.click("Next district") }
    play(tab, plans)
    if index == 1 {
      expect district_shown(tab) == "Pudding Row"
      expect account(tab).contains(", with 1 barrel still behind it.")
    }
  }

  tab.visit("/")
  expect district_shown(tab) == "Mudlark Lane" and tab.is_visible("A splendid job!")
  expect stars_in_nav(tab) == [3, 3, 3, 3, 3, 3]
}
