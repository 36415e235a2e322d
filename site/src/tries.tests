import test_tabs { becomes_true, css, wait }
import ./helpers { flush, listed_tries, open_game, planned, play }

with test_tabs

test "tries outlast Undo and a reload, once each and in order, and a press plans one again" {
  tab = open_game()
  expect not tab.is_visible("Tried from here")
  for plan in ["Duchess A 50", "Duchess A 45", "Terrier A 55", "Duchess A 50"] {
    play(tab, plan)
    tab.click("Undo")
  }

  tab.reload()
  expect tab.is_visible("Tried from here")
    and listed_tries(tab) == [
      "Terrier A It ran out of water after 38 feet. 55 1 14",
      "Duchess A It ran out of water after 53 feet. 45 45 7",
      "Duchess A It ran out of water after 60 feet. 50 110 9",
    ]
  tab.click("Terrier A 55")
  expect planned(tab) == "Terrier A 55"
  expect tab.texts(css(".tries [aria-current='true']")) == ["Terrier"]
}

test "only this position's tries are listed, each with what that flush alone did" {
  tab = open_game()
  tab.click("Sexton's Close")
  flush(tab, 60)
  tab.click("Undo")
  flush(tab, 40)
  expect listed_tries(tab).is_empty()
  flush(tab, 60)
  tab.click("Undo")
  expect listed_tries(tab) == ["Duchess A It reached the trap. 60 374 0"]
  tab.click("Start over")
  expect listed_tries(tab) == [
    "Duchess A It ran out of water after 45 feet. 40 0 13",
    "Duchess A It ran out of water after 66 feet. 60 1 330",
  ]
  tab.click("Mudlark Lane")
  expect listed_tries(tab).is_empty()
}

test "a flush is noted when it's watched to its end, or finished by a reload" {
  tab = open_game()
  tab.type("Water", "10")
  tab.click("Open the gate")
  wait(500ms)
  expect tab.stored(:local, "sewer-ball-notebooks") is none
  if each(false, true) { tab.reload() }
  expect becomes_true(15s, () => tab.is_visible("Undo"))
  tab.click("Undo")
  expect listed_tries(tab) == ["Duchess A It ran out of water after 11 feet. 10 0 0"]
  tab.click("Open the gate")
  expect listed_tries(tab).is_empty()
}

test "a press anywhere on a try's row brings back its gate too" {
  tab = open_game()
  tab.click("Pudding Row")
  for plan in ["Bulldog B 15", "Bulldog A 20"] {
    play(tab, plan)
    tab.click("Undo")
  }

  tab.hover("Bulldog B 15")
  tab.point_at(css(".tries tbody tr:has([aria-label$='B 15'])"), 400.0, 10.0)
  tab.pointer_down()
  tab.pointer_up()
  expect planned(tab) == "Bulldog B 15"
}
