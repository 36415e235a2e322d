import test_tabs { becomes_true, css, wait }
import ./helpers {
  account, color_at, district_shown, figures, flush, is_silt, make_plan, open_game, plans_in,
  stars_in_nav, stars_in_report, terms, verdict,
}

with test_tabs

// The tunnels have 18, 26 and 17 cells, at depths of 7, 7 and 2, and the drifts add 40 and 54.
test "the contract starts with all the silt settled" {
  tab = open_game()
  expect terms(tab)
    == ["Trap at least 300 units", "Spill at most 20 units", "Use at most 70 barrels"]
  expect figures(tab) == ["0", "0", "0"] and verdict(tab) == "3 flushes left"
  expect tab.is_visible("436 settled + 0 suspended + 0 trapped = 436")
}

test "the count of silt adds up all the way through a flush" {
  tab = open_game()
  tab.click("Open the gate")
  for _ in 0..6 {
    wait(1500ms)
    counts = tab.texts(css(".census"))[0].words().list().filter_map(word => word.to_int())
    expect counts[1] > 0 and counts[..3].sum() == 436
  }
}

test "a good flush wins three stars, and leads on to the next district" {
  tab = open_game()
  flush(tab, 65)
  expect figures(tab) == ["334", "12", "65"] and tab.count(css(".tally .lit")) == 3
  expect tab.texts(css(".spill")) == ["12 units in the wine cellar"]
  expect verdict(tab) == "A splendid job!"
  expect account(tab)
    == "The Duchess reached the trap, with 8 barrels still behind it. It trapped 334 and spilled 12."
  expect tab.is_visible(css(".report [aria-label='3 of 3 stars']"))
    and tab.is_disabled("Open the gate")
  tab.double_click("Next district")
  expect district_shown(tab) == "Pudding Row" and figures(tab) == ["0", "0", "0"]
}

test "wasted water costs a star" {
  tab = open_game()
  flush(tab, 75)
  expect verdict(tab) == "The quota is met, but too much water was used"
  expect tab.texts(css(".tally .broken strong")) == ["75"] and stars_in_report(tab) == 2
}

test "the report says where a ball went wrong" {
  tab = open_game()
  tab.click("Pudding Row")
  flush(tab, 80)
  expect verdict(tab) == "2 flushes left"
    and account(tab).starts_with("The Duchess wedged at the narrows")
  tab.click("Start over")
  tab.click("Terrier, 32 inches")
  flush(tab, 100)
  expect account(tab).starts_with("The Terrier burst into the bakery")
}

test "a lost job can be undone a flush at a time, and each plan comes back to be changed" {
  tab = open_game()
  for barrels in [10, 15, 10] { flush(tab, barrels) }
  expect verdict(tab) == "Out of flushes, and 300 units short" and figures(tab)[2] == "35"
  expect tab.is_disabled("Open the gate") and not tab.is_visible("Next district")
  tab.click("Undo")
  tab.click("Undo")
  expect verdict(tab) == "2 flushes left" and tab.value("Water") == "15"
  expect account(tab) == "The Duchess ran out of water after 11 feet. It trapped 0 and spilled 0."
}

test "a second click on Skip doesn't land on the buttons that replace it" {
  tab = open_game()
  tab.click("Open the gate")
  skip = tab.bounding_box("Skip to the end")
  tab.click("Skip to the end")
  expect tab.count(css(".strip button")) == 2
  expect not tab.bounding_boxes(css(".strip button")).any(button => button.overlaps(skip))
}

test "starting over puts the silt back" {
  tab = open_game()
  flush(tab, 65)
  tab.click("Start over")
  expect figures(tab) == ["0", "0", "0"] and is_silt(color_at(tab, 337.0, 318.0))
  expect tab.is_enabled("Open the gate") and tab.texts(css(".strip button")) == ["Undo start over"]
}

test "a ball that's too big can't be sent in" {
  tab = open_game()
  tab.click("Bath Street")
  expect tab.is_disabled("Open the gate")
  tab.click("Gate C")
  expect tab.is_enabled("Open the gate")
}

test "starting over brings back the first plan" {
  tab = open_game()
  for barrels in [10, 15] { flush(tab, barrels) }
  tab.click("Start over")
  expect tab.value("Water") == "10"
}

test "a limit that's met exactly keeps its star" {
  tab = open_game()
  flush(tab, 70)
  expect tab.count(css(".tally .lit")) == 3 and tab.count(css(".tally .broken")) == 0
}

// The ball stops in the last of 44 cells, and 43 cells of 20 inches make 71 feet.
test "a stranded ball's distance counts every tunnel that it went through" {
  tab = open_game()
  flush(tab, 60)
  expect account(tab).starts_with("The Duchess ran out of water after 71 feet.")
}

test "watching to the end shows just what skipping does, and Undo brings back the screen before" {
  tab = open_game()
  flush(tab, 15)
  tab.type("Water", "20")
  before = tab.screen()
  flush(tab, 20)
  skipped = tab.screen()
  expect skipped != before
  tab.click("Undo")

  // All that's new is what the notebook has learned.
  noted = [
    "Tried from here (1)",
    "Ball Gate What happened Barrels Trapped Spilled",
    "[Duchess A 20] A It ran out of water after 25 feet. 20 0 1",
  ]
  retold = before.replace(
    "As the silt lies, it heads for the trap, if the water lasts.",
    "Tried: it ran out of water after 25 feet. It trapped 0 and spilled 1.",
  )
  expect tab.screen() == retold + "\n" + noted.join("\n")
  tab.click("Open the gate")
  expect becomes_true(20s, () => tab.is_visible("Undo"))
  expect tab.screen() == skipped
}

test "a quota that's met exactly lights its star, and no star is lit before the win" {
  tab = open_game()
  tab.click("Terrier, 32 inches")
  expect tab.count(css(".tally .lit")) == 0
  flush(tab, 50)
  expect figures(tab)[1] != "0" and tab.count(css(".tally .lit")) == 0
  spilled_before = figures(tab)[1].to_int() else panic("it isn't a number")
  tab.click("Duchess, 56 inches")
  flush(tab, 70)
  expect figures(tab) == ["300", "53", "120"] and tab.count(css(".tally .goal .lit")) == 1
  expect tab.count(css(".tally .lit")) == 1 and stars_in_report(tab) == 1

  // The report is of the latest flush alone.
  expect account(tab).ends_with("It trapped 300 and spilled {53 - spilled_before}.")
}

test "the last district lists each room's spill, and its win leads nowhere" {
  tab = open_game()
  tab.click("The Grand Collector")
  flush(tab, 35)
  tab.click("Bulldog, 44 inches")
  for (gate, barrels) in [("Gate C", 25), ("Gate A", 75)] {
    tab.click(gate)
    flush(tab, barrels)
  }

  expect figures(tab) == ["561", "60", "135"] and verdict(tab) == "A splendid job!"
  expect tab.texts(css(".spill")) == ["13 units in the bakery", "47 units in the wine cellar"]
  expect not tab.is_visible("Next district")
}

test "Undo start over brings back a win, and Undo then takes one flush at a time" {
  tab = open_game()
  tab.click("Sexton's Close")
  for barrels in [40, 60] { flush(tab, barrels) }
  before = tab.screen()
  expect figures(tab) == ["374", "13", "100"] and not tab.is_visible("Undo start over")
  tab.click("Start over")
  expect figures(tab) == ["0", "0", "0"] and verdict(tab) == "3 flushes left"
  expect not tab.is_visible(css(".logbook")) and tab.value("Water") == "40"
  expect tab.texts(css(".strip button")) == ["Undo start over"]
  tab.click("Undo start over")
  expect figures(tab) == ["374", "13", "100"] and verdict(tab) == "A splendid job!"
  expect plans_in(tab, :logbook) == ["Duchess A 40", "Duchess A 60"] and tab.screen() == before
  tab.click("Undo")
  expect figures(tab) == ["0", "13", "40"] and tab.value("Water") == "60"
  expect plans_in(tab, :logbook) == ["Duchess A 40"]
}

test "Undo start over outlasts a new plan, a visit and a reload, and brings back the old plan" {
  tab = open_game()
  tab.click("Sexton's Close")
  flush(tab, 40)
  tab.click("Bulldog, 44 inches")
  tab.type("Water", "75")
  tab.click("Start over")
  tab.type("Water", "20")
  tab.click("Mudlark Lane")
  expect not tab.is_visible("Undo start over")
  tab.reload()
  tab.click("Sexton's Close")
  tab.click("Undo start over")
  expect figures(tab) == ["0", "13", "40"] and verdict(tab) == "2 flushes left"
  expect tab.is_checked("Bulldog, 44 inches") and tab.value("Water") == "75"
}

test "opening the gate ends the offer to undo Start over, and Undo doesn't renew it" {
  tab = open_game()
  flush(tab, 65)
  expect figures(tab) == ["334", "12", "65"]
  tab.click("Start over")
  flush(tab, 10)
  tab.click("Undo")
  expect figures(tab) == ["0", "0", "0"] and tab.count(css(".strip button")) == 0
  tab.reload()
  expect figures(tab) == ["0", "0", "0"] and tab.count(css(".strip button")) == 0
  expect stars_in_nav(tab)[0] == 3
}

test "tabs share the offer to undo Start over, and each district has its own" {
  first = open_game()
  for _ in 0..3 { flush(first, 10) }
  first.click("Start over")
  first.click("Pudding Row")
  flush(first, 25)
  first.click("Bulldog, 44 inches")
  first.click("Gate B")
  flush(first, 40)
  expect figures(first) == ["290", "2", "65"]
  first.click("Start over")

  second = open_game()
  second.click("Undo start over")
  first.click("Mudlark Lane")
  for tab in [first, second] {
    expect figures(tab) == ["0", "0", "30"]
    expect verdict(tab) == "Out of flushes, and 300 units short"
    tab.click("Pudding Row")
    expect figures(tab) == ["0", "0", "0"]
  }

  first.click("Undo start over")
  expect figures(first) == ["290", "2", "65"] and figures(second) == ["290", "2", "65"]
}

test "Undo start over brings back the cleaned tunnel, and the gate that was chosen" {
  tab = open_game()
  flush(tab, 65)
  tab.click("Start over")
  expect is_silt(color_at(tab, 337.0, 318.0))
  tab.click("Undo start over")
  expect not is_silt(color_at(tab, 337.0, 318.0))

  tab.click("Pudding Row")
  flush(tab, 25)
  tab.click("Gate B")
  tab.click("Start over")
  expect tab.is_checked("Gate A")
  tab.click("Undo start over")
  expect tab.is_checked("Gate B")
}

test "a double click on Start over, or on the button that undoes it, counts once" {
  tab = open_game()
  tab.resize(each(360, 1280), 800)
  for barrels in [10, 15] { flush(tab, barrels) }
  tab.double_click("Start over")
  expect figures(tab)[2] == "0"
  wait(1s)
  tab.double_click("Undo start over")
  expect figures(tab)[2] == "25"
}

test "a ball that bursts into a room is watched until the water has drained" {
  set_time_limit(120s)
  tab = open_game()
  tab.click("Bath Street")
  make_plan(tab, "Terrier B 40")
  tab.click("Open the gate")
  var last_word = ""
  for _ in 0..120 {
    last_word = tab.texts(css(".motion")).first() else break
    wait(250ms)
  }

  expect last_word == "Draining" and figures(tab) == ["1", "89", "40"]
  expect tab.texts(css(".spill")) == ["89 units in the public baths"]
  expect account(tab)
    == "The Terrier burst into the public baths, with 13 barrels still behind it. It trapped 1 and spilled 89."
}
