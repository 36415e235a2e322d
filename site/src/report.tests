import test_tabs { becomes_true, css, wait }
import ./helpers {
  account, district_shown, figures, flush, make_plan, open_game, stars_in_report, verdict,
}

with test_tabs

test "a good flush wins three stars, and leads on to the next district" {
  tab = open_game()
  flush(tab, 65)
  expect figures(tab) == ["334", "12", "65"] and tab.count(css(".tally .lit")) == 3
  expect tab.texts(css(".spill")) == ["12 units in the wine cellar"]
  expect verdict(tab) == "A splendid job!"
  expect account(tab)
    == "The Duchess reached the trap, with 8 barrels still behind it. It trapped 334 and spilled 12."
  expect tab.is_visible(css(".report [aria-label='3 of 3 stars']"))
    and tab.is_disabled("Open the gate")
  tab.double_click("Next district")
  expect district_shown(tab) == "Pudding Row" and figures(tab) == ["0", "0", "0"]
}

test "wasted water costs a star" {
  tab = open_game()
  flush(tab, 75)
  expect verdict(tab) == "The quota is met, but too much water was used"
  expect tab.texts(css(".tally .broken strong")) == ["75"] and stars_in_report(tab) == 2
}

test "the report says where a ball went wrong" {
  tab = open_game()
  tab.click("Pudding Row")
  flush(tab, 80)
  expect verdict(tab) == "2 flushes left"
    and account(tab).starts_with("The Duchess wedged at the narrows")
  tab.click("Start over")
  tab.click("Terrier, 32 inches")
  flush(tab, 100)
  expect account(tab).starts_with("The Terrier burst into the bakery")
}

test "a lost job can be undone a flush at a time, and each plan comes back to be changed" {
  tab = open_game()
  for barrels in [10, 15, 10] { flush(tab, barrels) }
  expect verdict(tab) == "Out of flushes, and 300 units short" and figures(tab)[2] == "35"
  expect tab.is_disabled("Open the gate") and not tab.is_visible("Next district")
  tab.click("Undo")
  tab.click("Undo")
  expect verdict(tab) == "2 flushes left" and tab.value("Water") == "15"
  expect account(tab) == "The Duchess ran out of water after 11 feet. It trapped 0 and spilled 0."
}

test "a second click on Skip doesn't land on the buttons that replace it" {
  tab = open_game()
  tab.click("Open the gate")
  skip = tab.bounding_box("Skip to the end")
  tab.click("Skip to the end")
  expect tab.count(css(".strip button")) == 2
  expect not tab.bounding_boxes(css(".strip button")).any(button => button.overlaps(skip))
}

// The ball stops in the last of 44 cells, and 43 cells of 20 inches make 71 feet.
test "a stranded ball's distance counts every tunnel that it went through" {
  tab = open_game()
  flush(tab, 60)
  expect account(tab).starts_with("The Duchess ran out of water after 71 feet.")
}

test "watching to the end shows just what skipping does, and Undo brings back the screen before" {
  tab = open_game()
  flush(tab, 15)
  tab.type("Water", "20")
  before = tab.screen()
  flush(tab, 20)
  skipped = tab.screen()
  expect skipped != before
  tab.click("Undo")

  // All that's new is what the notebook has learned.
  noted = [
    "Tried from here (1)",
    "Ball Gate What happened Barrels Trapped Spilled",
    "[Duchess A 20] A It ran out of water after 25 feet. 20 0 1",
  ]
  retold = before.replace(
    "As the silt lies, it heads for the trap, if the water lasts.",
    "Tried: it ran out of water after 25 feet. It trapped 0 and spilled 1.",
  )
  expect tab.screen() == retold + "\n" + noted.join("\n")
  tab.click("Open the gate")
  expect becomes_true(20s, () => tab.is_visible("Undo"))
  expect tab.screen() == skipped
}

test "a ball that bursts into a room is watched until the water has drained" {
  set_time_limit(120s)
  tab = open_game()
  tab.click("Bath Street")
  make_plan(tab, "Terrier B 40")
  tab.click("Open the gate")
  var last_word = ""
  for _ in 0..120 {
    last_word = tab.texts(css(".motion")).first() else break
    wait(250ms)
  }

  expect last_word == "Draining" and figures(tab) == ["1", "89", "40"]
  expect tab.texts(css(".spill")) == ["89 units in the public baths"]
  expect account(tab)
    == "The Terrier burst into the public baths, with 13 barrels still behind it. It trapped 1 and spilled 89."
}
