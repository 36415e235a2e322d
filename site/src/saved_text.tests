// What the page saves, as text. It's written by hand here, and takes nothing from the program, so
// that the tests notice if the page can no longer read what an earlier one saved.

pub const progress_key = "sewer-ball-progress"
pub const work_key = "sewer-ball-work"
pub const notebooks_key = "sewer-ball-notebooks"
pub const bookmark_key = "sewer-ball-place"

// A plan is saved with its gate's junction. These are the junctions of gates A, B and C.
pub const bath_street_gates: List<Int> = [0, 1, 4]
pub const grand_collector_gates: List<Int> = [0, 2, 3]

// The plan is written as in "Duchess A 65". Every district's gate A is at junction 0.
pub fn plan_text(plan: Str, gates: [Int] = [0]) -> Text {
  [ball, gate, barrels] = plan.words().list() else panic("that isn't a plan")
  entrance = gates[gate[0] - 'A']
  "\{\"ball\":\"{ball.lower_ascii()}\",\"entrance\":{entrance},\"barrels\":{barrels}}"
}

// The plans are written as in "Duchess A 25, Bulldog B 40".
pub fn plans_text(plans: Str, gates: [Int] = [0]) -> Text {
  "[" + plans.split_text(", ").list().map(plan => plan_text(plan, gates: gates)).join(",") + "]"
}
