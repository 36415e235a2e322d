// Play while storage is full, and what's saved once there's room again.
import test_tabs { BrowserTab, css }
import ./helpers { best_job, figures, flush, open_game, play }

with test_tabs

const notice = "Your changes couldn't be saved on this device."

// Each flush's ball, gate and barrels.
fn logbook(tab: BrowserTab) -> List<Text> {
  cells = tab.texts(css(".logbook tbody tr > :is(:nth-child(2), :nth-child(3), :nth-child(5))"))
  cells.chunks(3).map(row => row.join(" "))
}

test "a tab that couldn't save saves again once there's room, and another tab's work stands" {
  set_time_limit(120s)
  (first, second) = (open_game(), open_game())
  first.set_storage_full(true)
  flush(first, 20)
  expect first.is_visible(notice)
  first.set_storage_full(false)
  flush(second, 30)
  first.click("Dismiss")
  first.click("Pudding Row")
  for plan in ["Duchess A 25", "Bulldog B 40"] { play(first, plan) }
  expect not first.is_visible(notice)
  first.reload()
  first.click("Pudding Row")
  expect logbook(first) == ["Duchess A 25", "Bulldog B 40"] and figures(first) == ["290", "2", "65"]
  expect first.count(css(".report .lit")) == 3
  expect best_job(first)[..2] == ["3", "Duchess A 25, Bulldog B 40"]
  first.click("Mudlark Lane")
  expect logbook(first) == ["Duchess A 30"] and figures(first) == ["0", "2", "30"]
}

test "a flush that can't be saved brings back a notice that was dismissed" {
  tab = open_game()
  tab.set_storage_full(true)
  flush(tab, 20)
  tab.click("Dismiss")
  tab.click("Undo")
  expect not tab.is_visible(notice)
  flush(tab, 30)
  expect tab.is_visible(notice)
}
