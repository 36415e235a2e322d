// The steps that the page's tests share, and their ways of reading it.
import test_tabs { BrowserTab, TestColor, css, open_blank_tab, wait }
import ./picture/layout { Point }

// Opens the page at a low frame rate, since a test has to paint every frame that it waits through.
pub fn open_game(browser: Str = "tab") -> BrowserTab {
  tab = open_blank_tab(browser: browser)
  tab.set_frame_rate(4)
  tab.visit("/")
  tab
}

// The canvas's pixels to each of the picture's inches.
fn scale(tab: BrowserTab) -> F64 { tab.bounding_box(css("canvas")).width / layout.width }

pub fn press_picture(tab: BrowserTab, x: F64, y: F64) {
  tab.point_at(css("canvas"), x * scale(tab), y * scale(tab))
  tab.pointer_down()
  tab.pointer_up()
}

// Waits for the picture to come to rest, and then reads it at a point that's given in inches.
pub fn color_at(tab: BrowserTab, x: F64, y: F64) -> TestColor {
  wait(500ms)
  colors_now(tab, [Point { x, y }])[0]
}

pub fn colors_now(tab: BrowserTab, points: [Point]) -> List<TestColor> {
  pixels = points.map(point => point * scale(tab))
  pixels.map(pixel => tab.color_at(css("canvas"), pixel.x, pixel.y))
}

pub fn is_silt(color: TestColor) -> Bool { (color.r, color.g, color.b) == (0xa8, 0x78, 0x38) }
pub fn is_water(color: TestColor) -> Bool { color.b > 130 and color.b > color.r + 50 }
pub fn is_ball(color: TestColor) -> Bool { color.r > 110 and color.r > color.g + 50 }

pub fn flush(tab: BrowserTab, barrels: Int) {
  tab.type("Water", "{barrels}")
  tab.click("Open the gate")
  tab.click("Skip to the end")
}

// Puts a plan in the planner. It's written as in "Duchess A 65".
pub fn make_plan(tab: BrowserTab, plan: Str) {
  [ball, gate, barrels] = plan.words().list() else panic("that isn't a plan")
  tab.click(css(".balls input[aria-label^='{ball}']"))
  tab.click("Gate {gate}")
  tab.type("Water", barrels)
}

// Flushes each of some plans that are written as in "Duchess A 25, Bulldog B 40".
pub fn play(tab: BrowserTab, plans: Str) {
  for plan in plans.split_text(", ") {
    make_plan(tab, plan)
    tab.click("Open the gate")
    tab.click("Skip to the end")
  }
}

// What's in the planner, written in the same way.
pub fn planned(tab: BrowserTab) -> Text {
  ball = ["Terrier", "Bulldog", "Duchess"].first_where(
    name => tab.is_checked(css(".balls input[aria-label^='{name}']"))
  )
  gate = tab.texts(css(".gates .choice:has(:checked)"))[0].replace("Gate ", "")
  "{ball else panic("no ball is chosen")} {gate} {tab.value("Water")}"
}

// What's trapped, what's spilled and the barrels used.
pub fn figures(tab: BrowserTab) -> List<Text> { tab.texts(css(".tally strong")) }

pub fn district_shown(tab: BrowserTab) -> Text { tab.texts(css("h2")).join(", ") }

// The contract's three terms.
pub fn terms(tab: BrowserTab) -> List<Text> { tab.texts(css(".tally li > span:nth-child(2)")) }

// The report's heading, and what it says of the latest flush.
pub fn verdict(tab: BrowserTab) -> Text { tab.texts(css(".account strong"))[0] }
pub fn account(tab: BrowserTab) -> Text { tab.texts(css(".account p"))[0] }

pub type Book = logbook | tries

// Each row's ball, gate, ending, barrels, trapped and spilled. The logbook's begin with a number.
pub fn rows_in(tab: BrowserTab, book: Book) -> List<List<Text>> {
  cells = tab.texts(css(".{book.name} tbody :is(td, th)"))
  cells.chunks(if book == :logbook { 7 } else { 6 }).map(row => row.map(cell => copy cell))
}

// Just each row's plan, as in "Duchess A 65".
pub fn plans_in(tab: BrowserTab, book: Book) -> List<Text> {
  rows_in(tab, book).map(row => {
    [.., ball, gate, _, barrels, _, _] = row else panic("the row is too short")
    "{ball} {gate} {barrels}"
  })
}

pub fn listed_tries(tab: BrowserTab) -> List<Text> {
  rows_in(tab, :tries).map(row => row.join(" "))
}

pub fn stars_in_report(tab: BrowserTab) -> Int { tab.count(css(".report .lit")) }

pub fn stars_in_nav(tab: BrowserTab) -> List<Int> {
  List.filled_by(6, index => tab.count(css("nav button:nth-child({index + 1}) .lit")))
}

// The best job's stars, plans and figures, or nothing if there isn't one.
pub fn best_job(tab: BrowserTab) -> List<Text> {
  if tab.count(css(".best")) == 0 { return [] }
  ["{tab.count(css(".best .lit"))}"] + tab.texts(css(".best p"))
}
