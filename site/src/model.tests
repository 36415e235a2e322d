// A plain model of the flushes, the tries and Undo start over, to check the page against.
import ./helpers { district_shown, flush, open_game, plans_in }

pub type Move =
  | flush_ten
  | flush_fifteen
  | undo
  | start_over
  | undo_start_over
  | other_district
  | other_tab
  | reload

fn as_plans(amounts: [Int]) -> List<Text> { amounts.map(barrels => "Duchess A {barrels}") }

// The model has the barrels of each district's flushes, which are all too small to win, and of
// those that Start over took. It also has every run of flushes that there has ever been.
pub fn follow_model(moves: [Move]) {
  (tabs, names) = ([open_game(), open_game()], ["Mudlark Lane", "Pudding Row"])
  var model: List<List<Int>> = [[], []], taken: List<List<Int>> = [[], []], place = 0, side = 0
  var played: List<List<List<Int>>> = [[], []]
  for move in moves {
    match move {
      :flush_ten | :flush_fifteen => if model[place].size < 3 {
        barrels = if move == :flush_ten { 10 } else { 15 }
        flush(tabs[side], barrels)
        model[place].push(barrels)
        played[place].push(model[place])
        taken[place].clear()
      }
      :undo => if model[place].pop() is not none { tabs[side].click("Undo") }
      :start_over => if not model[place].is_empty() {
        tabs[side].click("Start over")
        taken[place] = replace(edit model[place], [])
      }
      :undo_start_over => if not taken[place].is_empty() {
        tabs[side].click("Undo start over")
        model[place] = replace(edit taken[place], [])
      }
      :other_district => place = 1 - place
      :other_tab => side = 1 - side
      :reload => tabs[side].reload()
    }

    if move != :reload { tabs[side].click(names[place]) }
    expect district_shown(tabs[side]) == names[place]
    expect plans_in(tabs[side], :logbook) == as_plans(model[place])
    expect tabs[side].is_visible("Undo start over") == not taken[place].is_empty()
    expect plans_in(tabs[side], :tries)
      == as_plans([10, 15].filter(it => played[place].has(model[place] + [it])))
  }

  tabs[side].reload()
  expect district_shown(tabs[side]) == names[place]
  for at, name in names {
    tabs[side].click(name)
    expect plans_in(tabs[side], :logbook) == as_plans(model[at])
    expect tabs[side].is_visible("Undo start over") == not taken[at].is_empty()
    expect plans_in(tabs[side], :tries)
      == as_plans([10, 15].filter(it => played[at].has(model[at] + [it])))
  }
}
