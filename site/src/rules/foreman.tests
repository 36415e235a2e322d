import ./districts { districts }
import ./flush { Barrels }
import ./job { Contract }
import ./samples { bulldog, duchess, terrier }
import ./sewer { Junction, Site }
import ./survey { Reach, survey }

fn advice_after(district: Int, plans: [Plan]) -> Advice {
  advise(Job.replay(districts[district], plans))
}

// Does as the foreman says until the job has three stars. That takes one going back at most, and
// then no more flushes than the contract allows.
fn obey(take job: Job) -> Job {
  if job.stars() < 3 and advise(job) is :take_back(count) {
    expect 1 <= count <= job.flushes.size
    for _ in 0..count { job.undo() }
  }

  while job.stars() < 3 {
    :flush(plan) = advise(job) else panic("he went back on his own advice")
    expect job.can_open_gate(plan)
    job.open_gate(plan)
    job.finish_flush()
  }

  job
}

test "the foreman's own job in each district has these plans" {
  expect districts.map(district => district.foremans_job) == [
    [duchess(0, 65)],
    [duchess(0, 25), bulldog(1, 40)],
    [terrier(0, 55), duchess(0, 70)],
    [terrier(0, 55), bulldog(1, 45), duchess(4, 25)],
    [duchess(0, 40), duchess(0, 60)],
    [duchess(0, 35), bulldog(3, 25), bulldog(0, 75)],
  ]
}

// All his advice leads to one of these positions, or to three stars at once.
test "from every beginning of his own job, doing as he says ends in three stars" {
  district = districts[each(0..districts.size)]
  for count in 0..district.foremans_job.size {
    expect obey(Job.replay(district, district.foremans_job[..count])).stars() == 3
  }
}

test "a flush that wins three stars comes before his own job's" {
  expect advice_after(0, []) == :flush(duchess(0, 60))
  expect advice_after(2, []) == :flush(terrier(0, 55))
  expect advice_after(2, [terrier(0, 55)]) == :flush(duchess(0, 65))
  expect advice_after(1, [duchess(0, 20)]) == :flush(bulldog(0, 60))
}

test "he takes back as few flushes as he can, from a job that's lost, won or under way" {
  expect advice_after(0, [duchess(0, 10), duchess(0, 10), duchess(0, 10)]) == :take_back(2)
  expect advice_after(4, [duchess(0, 60), duchess(0, 60)]) == :take_back(2)
  expect advice_after(4, [duchess(0, 40), duchess(0, 80)]) == :take_back(1)
  expect advice_after(5, [duchess(0, 35), bulldog(3, 25), terrier(2, 50)]) == :take_back(1)
}

// The foreman's three answers as README.md gives them, the slow way. It replays each job from its
// plans, and meets the flushes in the order that breaks a tie.
fn model_flush(district: District, plans: [Plan]) -> Plan? {
  for barrels in 10..=100 by 5 {
    var best: Plan? = none, least = Int.max_value()
    for ball in [Ball.terrier, Ball.bulldog, Ball.duchess] {
      for entrance in district.entrances {
        plan = Plan { ball, entrance, barrels }
        job = Job.replay(district, plans + [plan])
        if job.flushes.size > plans.size and job.stars() == 3 and job.spilled() < least {
          (best, least) = (some(plan), job.spilled())
        }
      }
    }

    if best is not none { return best }
  }

  for at, plan in district.foremans_job {
    if district.foremans_job[..at] == plans { return plan }
  }

  none
}

fn model_advice(district: District, plans: [Plan]) -> Advice {
  if model_flush(district, plans) is some(plan) { return :flush(plan) }
  var kept = plans.size - 1
  while model_flush(district, plans[..kept]) is none { kept -= 1 }
  :take_back(plans.size - kept)
}

// A position follows his own job for a while, since few others are near a win, and then strays.
test "from any position he says what the plain rules do, and that ends in three stars" (
  choice: u8,
  followed: u8,
  strays: List<(Ball, u8, Barrels)>,
) {
  set_time_limit(120s)
  district = districts[choice % districts.size]
  (own, gates) = (district.foremans_job, district.entrances)
  astray = strays.map(((ball, gate, barrels)) => Plan {
    ball,
    entrance: gates[gate % gates.size],
    barrels,
  })

  job = Job.replay(district, own[..followed % own.size] + astray)
  if job.stars() < 3 { expect advise(job) == model_advice(district, job.plans()) }
  expect obey(job).stars() == 3

  // An earlier page may have played these flushes to a higher quota.
  if district.earlier_quota is some(quota) {
    expect obey(Job.restore(district, own[..followed % (own.size + 1)] + astray, quota)).stars()
      == 3
  }
}

test "from a job that was played to 600 units, doing as he says ends in three stars" {
  set_time_limit(120s)
  begun: List<Plan> = each(
    [duchess(0, 35), bulldog(3, 25), bulldog(0, 75)],
    [duchess(0, 35), bulldog(3, 25), bulldog(0, 100)],
    [bulldog(0, 65), bulldog(3, 30), duchess(0, 100)],
  )
  expect obey(Job.restore(districts[5], begun, 600)).stars() == 3
  for last in [bulldog(3, 10), bulldog(3, 30), bulldog(3, 100), terrier(2, 50)] {
    expect obey(Job.restore(districts[5], begun + [last], 600)).stars() == 3
  }
}

fn lenient(quota: Int) -> Contract {
  Contract { flushes: 1, quota, spill_limit: 999, water_limit: 999 }
}

// With so low a quota many flushes win.
test "he prefers fewer barrels" {
  district = District { ..districts[each(0..districts.size)], contract: lenient(each(1, 20, 100)) }
  expect advise(Job(district)) == model_advice(district, [])
}

// Two gates are each a few feet from the trap, and the first is junction 1. On the way from there,
// silt leaks into the cellar if there's a drain.
fn twin_gates(has_drain: Bool) -> Job {
  var reaches: List<Reach> = [
    Reach { from: 0, to: 3, bore: :wide, depth: 5 },
    Reach { from: 1, to: 2, bore: :wide, depth: 5 },
    Reach { from: 2, to: 3, bore: :wide },
  ]

  if has_drain { reaches.push(Reach { from: 2, to: 4, bore: :narrow }) }
  sites = [(0, Site.joint), (0, :joint), (40, :joint), (60, :trap), (60, :spill(:cellar))]
  (sewer, silt) = survey(sites.map(((x, site)) => Junction { x, y: 0, site }), reaches)
  Job(District { ..districts[0], sewer, silt, entrances: [1, 0], contract: lenient(1) })
}

test "with the same water he picks the least spilled, and then the smallest ball and first gate" {
  (tight, leaky) = (twin_gates(false), twin_gates(true))
  for plan in [terrier(1, 10), terrier(0, 10), duchess(1, 10)] {
    expect tight.after(plan).stars() == 3 and leaky.after(plan).stars() == 3
  }

  expect advise(tight) == :flush(terrier(1, 10))
  expect leaky.after(terrier(1, 10)).spilled() > 0 and advise(leaky) == :flush(terrier(0, 10))
}
