import test_tabs { BrowserTab, becomes_true, css, wait }
import ./helpers { flush, open_game }

with test_tabs

fn barrels_used(tab: BrowserTab) -> Text { tab.texts(css(".tally strong"))[2] }

test "Undo and Start over touch only the district that's showing" {
  tab = open_game()
  flush(tab, 10)
  tab.click("Pudding Row")
  for barrels in [15, 20] { flush(tab, barrels) }
  tab.click("Undo")
  expect barrels_used(tab) == "15"
  tab.click("Start over")
  expect barrels_used(tab) == "0"
  tab.click("Mudlark Lane")
  expect barrels_used(tab) == "10"
}

test "of two flushes under way, only the one that's showing runs, and it shows its ball wedge" {
  tab = open_game()
  tab.click("Open the gate")
  tab.click("Pudding Row")
  tab.type("Water", "80")
  tab.click("Open the gate")
  expect becomes_true(15s, () => tab.is_visible("Wedged"))
  expect becomes_true(15s, () => tab.is_visible("Undo"))
  tab.click("Mudlark Lane")
  expect tab.is_visible("Filling")
}

test "a flush doesn't race ahead to make up for the time that its tab was hidden" {
  tab = open_game()
  tab.click("Open the gate")
  wait(1s)
  tab.hide()
  wait(60s)
  tab.show()
  wait(1s)
  expect tab.is_visible("Skip to the end") and tab.texts(css(".tally strong"))[0] == "0"
}

test "a job that's half done is still there after a reload, and can be undone" {
  tab = open_game()
  for barrels in [10, 15] { flush(tab, barrels) }
  before = tab.screen()
  tab.reload()
  expect barrels_used(tab) == "25" and tab.screen() == before
  tab.click("Undo")
  expect barrels_used(tab) == "10" and tab.value("Water") == "15"
}
