// What the player has found out in one district. It holds only plans, and every figure comes from
// playing them again, so it can't disagree with the game.
import json { Json }
import ./flush { Plan }
import ./job { District, Job }

// A plan that was flushed, and its position: the plans that were flushed before it, in order.
pub data Try { position: List<Plan>, plan: Plan }
Try is Json

// `best` has the plans of the best win, and is empty until there has been one.
pub data Notebook { tries: List<Try> = [], best: List<Plan> = [] }
Notebook is Json

// Notes each of a job's flushes that has ended, and the job itself if it's the best win yet.
pub fn Notebook.note(edit self, job: Job) {
  plans = job.plans()
  for at in 0..job.finished() {
    made = Try { position: plans[..at], plan: plans[at] }
    if not @tries.has(made) { @tries.push(made) }
  }

  if job.stage() == :won and beats(job, Job.replay(job.district, @best)) { @best = plans }
}

// The better job has more stars, or else used fewer barrels, or else spilled less.
fn beats(job: Job, other: Job) -> Bool {
  (other.stars(), job.barrels_used(), job.spilled())
    < (job.stars(), other.barrels_used(), other.spilled())
}

// This is none until there has been a win, or if what's saved is damaged and doesn't win.
pub fn Notebook.best_job(self, district: District) -> Job? {
  job = Job.replay(district, @best)
  if job.stage() == :won { job } else { none }
}

// The plans that have been tried where this job stands, in order. What's saved may be damaged, so
// one that can't be played here is left out.
pub fn Notebook.tried(self, job: Job) -> List<Plan> {
  position = job.plans()
  var found = List<Plan>()
  for made in @tries {
    if made.position == position and job.can_open_gate(made.plan) and not found.has(made.plan) {
      found.push(made.plan)
    }
  }

  found.sort_by(plan => job.district.rank(plan))
  found
}
