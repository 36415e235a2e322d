import test_tabs { BrowserTab, becomes_true, css, wait }
import ./rules/ball { Ball }
import ./helpers { flush, listed_tries, open_game, planned, play }
import ./saved_text { grand_collector_gates, notebooks_key, plan_text, plans_text }

with test_tabs

test "tries outlast Undo and a reload, once each and in order, and a press plans one again" {
  tab = open_game()
  expect tab.texts(css("h3")).is_empty()
  for plan in ["Duchess A 50", "Duchess A 45", "Terrier A 55", "Duchess A 50"] {
    play(tab, plan)
    tab.click("Undo")
  }

  tab.reload()
  expect tab.is_visible("Tried from here (3)")
    and listed_tries(tab) == [
      "Terrier A It ran out of water after 38 feet. 55 1 14",
      "Duchess A It ran out of water after 53 feet. 45 45 7",
      "Duchess A It ran out of water after 60 feet. 50 110 9",
    ]
  tab.click("Terrier A 55")
  expect planned(tab) == "Terrier A 55"
  expect tab.texts(css(".tries [aria-current='true']")) == ["Terrier"]
}

test "only this position's tries are listed, each with what that flush alone did" {
  tab = open_game()
  tab.click("Sexton's Close")
  flush(tab, 60)
  tab.click("Undo")
  flush(tab, 40)
  expect listed_tries(tab).is_empty()
  flush(tab, 60)
  tab.click("Undo")
  expect listed_tries(tab) == ["Duchess A It reached the trap. 60 374 0"]
  tab.click("Start over")
  expect listed_tries(tab) == [
    "Duchess A It ran out of water after 45 feet. 40 0 13",
    "Duchess A It ran out of water after 66 feet. 60 1 330",
  ]
  tab.click("Mudlark Lane")
  expect listed_tries(tab).is_empty()
}

test "a flush is noted when it's watched to its end, or finished by a reload" {
  tab = open_game()
  tab.type("Water", "10")
  tab.click("Open the gate")
  wait(500ms)
  expect tab.stored(:local, notebooks_key) is none
  if each(false, true) { tab.reload() }
  expect becomes_true(15s, () => tab.is_visible("Undo"))
  tab.click("Undo")
  expect listed_tries(tab) == ["Duchess A It ran out of water after 11 feet. 10 0 0"]
  tab.click("Open the gate")
  expect listed_tries(tab).is_empty()
}

test "a press anywhere on a try's row brings back its gate too" {
  tab = open_game()
  tab.resize(each(360, 1280), 800)
  tab.click("Pudding Row")
  for plan in ["Bulldog B 15", "Bulldog A 20"] {
    play(tab, plan)
    tab.click("Undo")
  }

  tab.hover("Bulldog B 15")
  tab.point_at(css(".tries tbody tr:has([aria-label$='B 15'])"), 250.0, 35.0)
  tab.pointer_down()
  tab.pointer_up()
  expect planned(tab) == "Bulldog B 15"
}

// The heading, and what's said beside it once the page has been laid out.
fn heading(tab: BrowserTab) -> List<Text> {
  wait(500ms)
  said = tab.texts(css(".tried > header > *"))
  expect tab.count(css(".goes-on")) == said.size - 1
  said
}

test "the heading counts the tries, and says how many are below for as long as any are" {
  set_time_limit(120s)
  tab = open_game()

  // The box has room for five whole rows on a desktop, and four on a phone.
  (width, below) = each((1280, "6 more below"), (390, "7 more below"))
  tab.resize(width, 800)
  for barrels in 10..=60 by 5 {
    flush(tab, barrels)
    tab.click("Undo")
    if barrels == 10 { expect heading(tab) == ["Tried from here (1)"] }
  }

  expect heading(tab) == ["Tried from here (11)", below]
  tab.scroll_by(css(".tries"), 0.0, 1000.0)
  expect heading(tab) == ["Tried from here (11)"]
  tab.scroll_by(css(".tries"), 0.0, -1000.0)
  expect heading(tab) == ["Tried from here (11)", below]

  // Another position's list is shorter.
  for _ in 0..2 { flush(tab, 10) }
  tab.click("Undo")
  expect heading(tab) == ["Tried from here (1)"]
  tab.click("Undo")
  expect heading(tab) == ["Tried from here (11)", below]
}

// Saves a try of every plan that can open The Grand Collector's second flush, after Duchess A 35.
fn try_everything(tab: BrowserTab) {
  var saved = List<Text>()
  for ball in Ball.all {
    for gate in ["A", "B", "C"] {
      for barrels in 10..=100 by 5 {
        plan = plan_text("{ball.title} {gate} {barrels}", gates: grand_collector_gates)
        saved.push(`{"position":` + plans_text("Duchess A 35") + `,"plan":` + plan + "}")
      }
    }
  }

  text = `{"notebooks":{"The Grand Collector":{"tries":[` + saved.join(",") + "]}}}"
  tab.store(:local, notebooks_key, text)
}

// A line is 20 pixels high, and a row has 11 more round its text.
test "a row takes two lines at most, and many tries don't push the planner or the picture away" {
  set_time_limit(120s)
  tab = open_game()
  (width, height) = each((320, 600), (390, 800), (740, 340), (920, 700), (1280, 800))
  tab.resize(width, height)
  tab.click("The Grand Collector")
  flush(tab, 35)
  tab.type("Water", "40")
  (picture, planner) = (tab.bounding_box(css("canvas")), tab.bounding_box(css(".planner")))
  try_everything(tab)
  expect tab.bounding_box(css("canvas")) == picture
  expect tab.bounding_box(css(".planner")).y == planner.y

  // The Duchess fits only gate A, and the Bulldog doesn't fit B.
  rows = tab.bounding_boxes(css(".books tbody tr"))
  expect rows.size == 1 + 6 * 19 and rows.all(row => row.height <= 51.0)
  expect tab.bounding_box(css(".tries")).height <= 272.0
  expect heading(tab)[0] == "Tried from here (114)" and tab.is_visible(css(".more"))
  for box in ["html", ".logbook", ".tries"] { expect not tab.overflows_horizontally(css(box)) }
  tab.click("Duchess A 100")
  expect planned(tab) == "Duchess A 100"
}
