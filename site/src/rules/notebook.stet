// What the player has found out in one district. It holds only plans, and every figure comes from
// playing them again, so it can't disagree with the game.
import json { Json }
import ./flush { Plan }
import ./job { District, Job }

// A plan that was flushed, and its position: the plans that were flushed before it, in order.
pub data Try { position: List<Plan>, plan: Plan }
Try is Json

spec fn Try.is_flush_of(self, job: Job, index: Int) -> Bool {
  @position == job.plans()[..index] and @plan == job.flushes[index].plan
}

// `best` has the plans of the best win, and is empty until there has been one.
pub data Notebook { tries: List<Try> = [], best: List<Plan> = [] }
Notebook is Json

// Notes each of a job's flushes that has ended, and the job itself if it's the best win yet.
pub fn Notebook.note(edit self, job: Job) {
  // No try is lost, and the only new ones are this job's finished flushes, once each.
  claim every made in old @tries { @tries.has(made) }
  claim every at in 0..job.finished() { @tries.any(made => made.is_flush_of(job, at)) }
  claim every at, made in @tries {
    (old @tries).get(at) == made
      or (not @tries[..at].has(made)
        and any index in 0..job.finished() { made.is_flush_of(job, index) })
  }

  // Only a better win takes the best job's place.
  spec holder = Job.restore_win(job.district, old @best)
  spec is_best = job.stage() == :won and if holder is some(best) { beats(job, best) } else { true }
  claim @best == if is_best { job.plans() } else { old @best }

  plans = job.plans()
  for at in 0..job.finished() {
    made = Try { position: plans[..at], plan: plans[at] }
    if not @tries.has(made) { @tries.push(made) }
  }

  if @is_new_best(job) { @best = plans }
}

// Takes in the tries and the best job of another tab's notebook for the same district.
pub fn Notebook.merge(edit self, other: Notebook, district: District) {
  claim every made in old @tries { @tries.has(made) }
  claim every made in other.tries { @tries.has(made) }
  claim every made in @tries { (old @tries).has(made) or other.tries.has(made) }

  spec holder = Job.restore_win(district, old @best)
  spec is_best = Job.restore_win(district, other.best) is some(rival)
    and if holder is some(best) { beats(rival, best) } else { true }
  claim @best == if is_best { other.best } else { old @best }

  known = Set.of(@tries)
  @tries += other.tries.filter(made => not known.has(made))
  if other.best_job(district) is some(job) and @is_new_best(job) { @best = other.best }
}

fn Notebook.is_new_best(self, job: Job) -> Bool {
  if job.stage() != :won { return false }
  beats(job, @best_job(job.district) else return true)
}

// The better job has more stars, or else used fewer barrels, or else spilled less.
fn beats(job: Job, other: Job) -> Bool {
  claim result
    == if job.stars() != other.stars() {
      job.stars() > other.stars()
    } else if job.barrels_used() != other.barrels_used() {
      job.barrels_used() < other.barrels_used()
    } else {
      job.spilled() < other.spilled()
    }

  (other.stars(), job.barrels_used(), job.spilled())
    < (job.stars(), other.barrels_used(), other.spilled())
}

// This is none until there has been a win, or if what's saved is damaged and doesn't win.
pub fn Notebook.best_job(self, district: District) -> Job? {
  // This ties what the page shows to the claims of `restore_win`, `note` and `merge`.
  claim result == Job.restore_win(district, @best)

  Job.restore_win(district, @best)
}

// The plans that have been tried where this job stands, in order. What's saved may be damaged, so
// one that can't be played here is left out.
pub fn Notebook.tried(self, job: Job) -> List<Plan> {
  claim every plan in result {
    job.can_open_gate(plan)
      and @tries.any(made => made.position == job.plans() and made.plan == plan)
  }

  claim every made in @tries {
    if made.position == job.plans() and job.can_open_gate(made.plan) { result.has(made.plan) }
  }

  claim every at in 1..result.size {
    job.district.rank(result[at - 1]) <= job.district.rank(result[at])
  }

  position = job.plans()
  var found = List<Plan>()
  for made in @tries {
    if made.position == position and job.can_open_gate(made.plan) and not found.has(made.plan) {
      found.push(made.plan)
    }
  }

  found.sort_by(plan => job.district.rank(plan))
  found
}
