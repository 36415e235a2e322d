import test_tabs { BrowserTab, css, wait }
import ./helpers {
  best_job, figures, flush, listed_tries, open_game, planned, play, stars_in_report,
}

with test_tabs

fn said(tab: BrowserTab) -> Text { tab.texts(css(".foreman p")).join("") }

fn ask(tab: BrowserTab) -> Text {
  tab.click("Ask the foreman")
  wait(100ms)
  said(tab)
}

// Asks for a whole plan, and flushes it.
fn obey(tab: BrowserTab) -> Text {
  _ = ask(tab)
  tab.click("How much water?")
  plan = planned(tab)
  tab.click("Open the gate")
  tab.click("Skip to the end")
  plan
}

test "the foreman names a ball and gate, and then the water, and leaves the rest to the player" {
  tab = open_game()
  expect not tab.is_visible("How much water?")
  expect ask(tab) == "“Send the Duchess in at gate A.”" and planned(tab) == "Duchess A 50"
  tab.click("Terrier, 32 inches")
  tab.click("How much water?")
  expect said(tab) == "“Send the Duchess in at gate A, with 60 barrels.”"
  expect planned(tab) == "Duchess A 60" and figures(tab) == ["0", "0", "0"]
  expect listed_tries(tab).is_empty() and best_job(tab).is_empty() and tab.count(css(".lit")) == 0
  expect tab.is_visible("As the silt lies, it heads for the trap, if the water lasts.")
  tab.click("Open the gate")
  expect not tab.is_visible("Ask the foreman") and said(tab) == ""
  tab.click("Skip to the end")
  expect figures(tab) == ["335", "11", "60"] and stars_in_report(tab) == 3
  expect not tab.is_visible("Ask the foreman")
}

test "after a lost job he says how many flushes to take back, and then how to win" {
  tab = open_game()
  for _ in 0..3 { flush(tab, 10) }
  expect ask(tab) == "“Take back 2 flushes, and ask me again.”"
  expect not tab.is_visible("How much water?") and figures(tab)[2] == "30"
  for _ in 0..2 {
    tab.click("Undo")
    expect said(tab) == ""
  }

  expect obey(tab) == "Duchess A 60"
  expect figures(tab) == ["330", "11", "70"] and stars_in_report(tab) == 3
}

test "he's offered after a win of one star or two" {
  tab = open_game()
  tab.click("Sexton's Close")
  for _ in 0..2 { flush(tab, 60) }
  expect stars_in_report(tab) == 1
  expect ask(tab) == "“Take back 2 flushes, and ask me again.”"
  tab.click("Start over")
  for barrels in [40, 80] { flush(tab, barrels) }
  expect stars_in_report(tab) == 2
  expect ask(tab) == "“Take back 1 flush, and ask me again.”"
}

test "he leaves his own job for a flush that saves water" {
  tab = open_game()
  tab.click("Tanners' Loop")
  expect obey(tab) == "Terrier A 55" and obey(tab) == "Duchess A 65"
  expect figures(tab) == ["629", "10", "120"]
}

test "he leads a job that has strayed back to his own" {
  tab = open_game()
  tab.click("The Grand Collector")
  play(tab, "Duchess A 35, Bulldog C 25, Terrier B 50")
  expect ask(tab) == "“Take back 1 flush, and ask me again.”"
  tab.click("Undo")
  expect ask(tab) == "“Send the Bulldog in at gate A.”"
  expect obey(tab) == "Bulldog A 70" and figures(tab) == ["565", "65", "130"]
}

test "in The Grand Collector he wins in three flushes, with less water than his own job takes" {
  tab = open_game()
  tab.click("The Grand Collector")
  for plan in ["Duchess A 35", "Bulldog C 25", "Bulldog A 70"] { expect obey(tab) == plan }
  expect figures(tab) == ["565", "65", "130"] and stars_in_report(tab) == 3
}

test "his advice goes when another tab flushes, and doesn't come back with Undo" {
  (first, second) = (open_game(), open_game())
  for tab in [first, second] { tab.click("Pudding Row") }
  expect ask(first) == "“Send the Duchess in at gate A.”"
  flush(second, 20)
  expect said(first) == "" and not first.is_visible("How much water?")
  expect ask(first) == "“Send the Bulldog in at gate A.”"
  first.click("How much water?")
  expect planned(first) == "Bulldog A 60"
  first.click("Undo")
  for tab in [first, second] {
    expect said(tab) == ""
    expect listed_tries(tab) == ["Duchess A It ran out of water after 21 feet. 20 0 1"]
  }
}

test "the page goes on while he thinks, and an answer for another district is never shown" {
  tab = open_game()
  tab.click("Ask the foreman")
  expect said(tab) == "The foreman is thinking…"
  if each(false, true) { wait(100ms) }
  for district in ["Pudding Row", "Mudlark Lane"] {
    tab.click(district)
    wait(100ms)
    expect said(tab) == ""
  }
}
