// What the player has found out in one district. It holds only plans, and every figure comes from
// playing them again, so it can't disagree with the game.
import json { Json }
import ./flush { Plan }
import ./job { Job }

// A plan that was flushed, and its position: the plans that were flushed before it, in order.
pub data Try { position: List<Plan>, plan: Plan }
Try is Json

pub data Notebook { tries: List<Try> = [] }
Notebook is Json

// Notes each of a job's flushes that has ended.
pub fn Notebook.note(edit self, job: Job) {
  plans = job.plans()
  for at in 0..job.finished() {
    made = Try { position: plans[..at], plan: plans[at] }
    if not @tries.has(made) { @tries.push(made) }
  }
}

// The plans that have been tried where this job stands, in order. What's saved may be damaged, so
// one that can't be played here is left out.
pub fn Notebook.tried(self, job: Job) -> List<Plan> {
  position = job.plans()
  var found = List<Plan>()
  for made in @tries {
    if made.position == position and job.can_open_gate(made.plan) and not found.has(made.plan) {
      found.push(made.plan)
    }
  }

  found.sort_by(plan => job.district.rank(plan))
  found
}
