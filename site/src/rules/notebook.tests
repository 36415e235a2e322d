import ./ball { Ball }
import ./districts { districts }
import ./flush { Barrels }
import ./samples { bulldog, duchess, terrier }

fn notebook_of(district: Int, jobs: [List<Plan>]) -> Notebook {
  var book = Notebook {}
  for plans in jobs { book.note(Job.replay(districts[district], plans)) }
  book
}

test "tries are listed by ball, gate and barrels, and a repeat adds nothing" {
  in_order: List<Plan> = [
    terrier(0, 100), terrier(1, 15), terrier(1, 20), bulldog(0, 10), duchess(0, 10),
  ]
  book = notebook_of(1, [3, 2, 4, 0, 2, 1].map(at => [in_order[at]]))
  expect book.tries.size == 5 and book.tried(Job(districts[1])) == in_order
}

test "a try belongs to the plans before it, in their order" {
  (first, second, third) = (duchess(0, 10), duchess(0, 15), duchess(0, 20))
  book = notebook_of(0, [[first, second, third]])
  expect book.tried(Job(districts[0])) == [first]
  expect book.tried(Job.replay(districts[0], [first])) == [second]
  expect book.tried(Job.replay(districts[0], [first, second])) == [third]
  expect book.tried(Job.replay(districts[0], [second, first])).is_empty()
  expect book.tried(Job.replay(districts[0], [second])).is_empty()
}

test "a flush isn't noted until it has ended" {
  var job = Job.replay(districts[0], [duchess(0, 10)]), book = Notebook {}
  job.open_gate(duchess(0, 15))
  book.note(job)
  expect book.tries == [Try { position: [], plan: duchess(0, 10) }]
  job.finish_flush()
  book.note(job)
  expect book.tries[1..] == [Try { position: [duchess(0, 10)], plan: duchess(0, 15) }]
}

test "a damaged notebook lists each try once, and none that can't be played" {
  plans = [terrier(99, 10), terrier(0, 10), duchess(1, 10), terrier(0, 10), terrier(-1, 10)]
  book = Notebook { tries: plans.map(plan => Try { position: [], plan }) }
  expect book.tried(Job(districts[1])) == [terrier(0, 10)]
}

fn best_of(district: Int, jobs: [List<Plan>]) -> List<Plan>? {
  notebook_of(district, jobs).best_job(districts[district])?.plans()
}

fn score(district: Int, plans: [Plan]) -> (Int, Int, Int) {
  job = Job.replay(districts[district], plans)
  (job.stars(), job.barrels_used(), job.spilled())
}

fn pudding(first: Barrels, second: Barrels) -> List<Plan> {
  [duchess(0, first), bulldog(1, second)]
}

test "more stars beat fewer barrels, which beat less spilled, whichever came first" {
  ranked = [pudding(25, 45), pudding(30, 40), pudding(25, 50), pudding(30, 50), pudding(35, 40)]
  expect ranked.map(plans => score(1, plans))
    == [(3, 70, 2), (3, 70, 6), (3, 75, 2), (3, 80, 6), (2, 75, 16)]
  (first, second) = (each(0..5), each(0..5))
  expect best_of(1, [ranked[first], ranked[second]]) == ranked[min(first, second)]
}

test "a tie keeps the earlier job" {
  one: List<Plan> = [duchess(0, 30), duchess(0, 60)]
  other: List<Plan> = [duchess(0, 35), duchess(0, 55)]
  expect score(0, one) == (2, 90, 2) and score(0, other) == (2, 90, 2)
  expect best_of(0, [one, other]) == one and best_of(0, [other, one]) == other
}

test "only a win is a best job, and any win replaces a damaged one" {
  expect best_of(0, [[duchess(0, 10)], [duchess(0, 10), duchess(0, 10), duchess(0, 10)]]) is none
  var book = Notebook { best: [duchess(7, 65), duchess(0, 10)] }
  expect book.best_job(districts[0]) is none
  book.note(Job.replay(districts[0], [duchess(0, 100)]))
  expect book.best == [duchess(0, 100)]
}

test "a best job that was won under an earlier quota keeps its flushes, until a better win" {
  // The Duchess traps 110 with 50 barrels.
  eased = District { ..districts[0].with_quota(100), earlier_quota: 300 }
  var book = notebook_of(0, [[duchess(0, 50), duchess(0, 60)]])
  best = book.best_job(eased) else panic("the win was lost")
  expect best.plans() == [duchess(0, 50), duchess(0, 60)] and best.quota == 300
  job = Job.replay(eased, [duchess(0, 50)])
  book.note(job)
  expect book.best_job(eased) == job and job.quota == 100
}

// The player's side of it: however jobs are played, what the notebook shows is what was seen.
test "no job loses a try or makes the best one worse, and each plays again as it did" (
  jobs: List<List<(Ball, Barrels)>>,
) {
  set_time_limit(120s)
  var book = Notebook {}, seen = List<(Job, Plan, Job)>(), best: Job? = none
  for moves in jobs[..min(jobs.size, 5)] {
    var job = Job(districts[0])
    for (ball, barrels) in moves {
      (plan, before) = (Plan { ball, entrance: 0, barrels }, copy job)
      if not job.can_open_gate(plan) { break }
      job.open_gate(plan)
      while job.stage() == :flushing { job.tick() }
      seen.push((before, plan, job))
      book.note(job)
    }

    is_better = best is none or merit(job) > merit(best else job)
    if job.stars() > 0 and is_better { best = job }
    expect book.best_job(districts[0]) == best
  }

  for (before, plan, after) in seen {
    expect book.tried(before).has(plan) and before.after(plan) == after
  }
}

fn merit(job: Job) -> Int {
  1_000_000 * job.stars() - 1000 * job.barrels_used() - job.spilled()
}
