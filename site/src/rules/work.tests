import ./districts { districts }
import ./samples { duchess }

fn mudlark_job(plans: [Plan]) -> Job { Job.replay(districts[0], plans) }

// A tab hears of another's save a moment late, so both can press a button that only one should.
test "two tabs that start over at once, or undo that at once, lose nothing" {
  plan = duchess(0, 10)
  var shared_work = Work {}
  shared_work.keep_job(mudlark_job([plan, plan]))
  for _ in 0..2 { shared_work.start_over("Mudlark Lane", plan) }
  for _ in 0..2 { shared_work.undo_start_over("Mudlark Lane") }
  expect shared_work.flushes.get("Mudlark Lane") == [plan, plan]
  expect shared_work.drafts.is_empty() and shared_work.cleared.is_empty()
}

test "a best job that's brought back as another tab opens the gate leaves that flush alone" {
  var shared_work = Work {}
  shared_work.keep_job(mudlark_job([duchess(0, 10)]))
  before = shared_work
  shared_work.bring_back(mudlark_job([duchess(0, 65)]))
  expect shared_work == before
}

test "a best job is brought back exactly where the saved flushes leave the logbook empty" (
  gates: List<Bool>,
) {
  // Mudlark Lane has no gate at junction 9.
  var kept = Work {}
  kept.flushes["Mudlark Lane"] = gates.map(is_there => duchess(if is_there { 0 } else { 9 }, 10))
  (shown, best) = (kept.job(districts[0]), mudlark_job([duchess(0, 65)]))
  kept.bring_back(best)
  expect kept.job(districts[0]) == if shown.flushes.is_empty() { best } else { shown }
}

test "flushes go by today's quota only if they were saved with it, also after Undo start over" {
  // The Duchess traps 334 with 65 barrels.
  district = District { ..districts[0], earlier_quota: 400 }
  plan = duchess(0, 65)
  for (stored, quota) in [(some(300), 300), (some(400), 400), (none, 400), (some(0), 400)] {
    var kept = Work {}
    kept.flushes[district.name] = [plan]
    if stored is some(units) { kept.quotas[district.name] = units }
    job = kept.job(district)
    expect job.quota == quota and (job.stage() == :won) == (quota == 300)
    kept.start_over(district.name, plan)
    expect kept.job(district) == Job(district)
    kept.undo_start_over(district.name)
    expect kept.job(district) == job
  }
}
