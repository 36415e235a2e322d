import ./ball { Ball }
import ./flush { Barrels }
import ./samples { duchess, forked }

// The sample has 160 units in its main tunnels and 50 in the drain.
fn hired(quota: Int = 100, spill_limit: Int = 999, water_limit: Int = 999) -> Job {
  (sewer, silt) = forked(:wide, :narrow, depth: 8, drain_depth: 5)
  contract = Contract { flushes: 2, quota, spill_limit, water_limit }
  Job(District { name: "Sample", story: "", sewer, silt, entrances: [0], contract })
}

fn Job.play(edit self, ball: Ball, barrels: Barrels) {
  @open_gate(Plan { ball, entrance: 0, barrels })
  @finish_flush()
}

test "a job is won when a flush ends with the quota trapped" {
  var job = hired(quota: 1)
  job.open_gate(Plan { ball: :duchess, entrance: 0, barrels: 60 })
  while job.silt().trapped == 0 { job.tick() }
  expect job.stage() == :flushing and job.stars() == 0
  job.finish_flush()
  expect job.stage() == :won and job.stars() == 3
}

test "a job is lost when its flushes run out, and takes no more" {
  var job = hired()
  for _ in 0..3 { job.play(:terrier, 10) }
  expect job.stage() == :lost and job.stars() == 0 and job.barrels_used() == 20
}

test "each limit is worth a star, and can be met exactly" {
  var trial = hired()
  trial.play(:duchess, 60)
  (quota, spilled) = (trial.silt().trapped, trial.spilled())
  expect spilled > 0

  for (spill_limit, water_limit, stars) in [
    (spilled, 60, 3),
    (spilled - 1, 60, 2),
    (spilled, 59, 2),
    (spilled - 1, 59, 1),
  ] {
    var job = hired(quota: quota, spill_limit: spill_limit, water_limit: water_limit)
    job.play(:duchess, 60)
    expect job.stars() == stars
  }
}

test "a gate stays shut during a flush, and where there's no entrance" {
  var job = hired()
  job.open_gate(Plan { ball: :duchess, entrance: 1, barrels: 60 })
  expect job.flushes.is_empty()
  for _ in 0..2 {
    job.open_gate(Plan { ball: :duchess, entrance: 0, barrels: 60 })
  }

  expect job.flushes.size == 1
}

test "the second flush starts from the first one's silt, and undo puts that back" {
  var job = hired(quota: 999)
  job.play(:bulldog, 70)
  (first, haul) = (copy job.silt(), job.haul(0))
  job.play(:duchess, 60)
  expect job.haul(0) == haul and haul.trapped == first.trapped
  expect haul.trapped + job.haul(1).trapped == job.silt().trapped
  expect haul.spilled + job.haul(1).spilled == job.spilled()
  job.undo()
  expect job.silt() == first and job.stage() == :planning and job.barrels_used() == 70
}

test "skipping gives the job that watching does, and undo takes either back" (
  ball: Ball,
  barrels: Barrels,
) {
  ticks = each(0, 1, 40, 600)
  var job = hired(quota: 999)
  job.play(:bulldog, 30)
  plan = Plan { ball, entrance: 0, barrels }
  expect job.can_open_gate(plan)
  expect undo_puts_everything_back(job, plan, ticks, ticks == 1)
  job.open_gate(plan)
  expect skipping_matches_watching(job, ticks)
}

test "the quota can be met exactly, and by the last flush" {
  var trial = hired(quota: 999)
  trial.play(:terrier, 10)
  trial.play(:duchess, 60)
  for (short, stage) in [(0, Stage.won), (1, Stage.lost)] {
    var job = hired(quota: trial.silt().trapped + short)
    job.play(:terrier, 10)
    expect job.stage() == :planning
    job.play(:duchess, 60)
    expect job.stage() == stage
  }
}

// These two flushes end with 47 and 121 units in the trap.
const two_flushes: List<Plan> = [duchess(0, 20), duchess(0, 100)]

test "a job that was played to a higher quota keeps it just where its result turns on that" {
  for (count, was, now, stage, quota) in [
    (0, 100, 47, Stage.planning, 47),
    (1, 100, 48, :planning, 48),
    (1, 100, 47, :planning, 100),
    (2, 121, 48, :won, 48),
    (2, 121, 47, :won, 121),
    (2, 122, 121, :lost, 122),
    (2, 200, 150, :lost, 200),
  ] {
    job = Job.restore(hired(quota: now).district, two_flushes[..count], was)
    expect job.plans() == two_flushes[..count] and job.stage() == stage and job.quota == quota
  }
}

test "a job keeps its higher quota through Undo, until it's short of the contract's" {
  var job = Job.restore(hired(quota: 47).district, two_flushes, 121)
  job.undo()
  expect job.stage() == :planning and job.quota == 121
  expect job.after(duchess(0, 10)).stage() == :lost
  job.undo()
  expect job == hired(quota: 47) and job.after(duchess(0, 20)).stage() == :won
}

// A move of none is an Undo. The sample's trap can take about 130 units.
test "however a restored job is played on, it comes back the same from its plans and quota" (
  now: u8,
  more: u8,
  earlier: List<Barrels>,
  moves: List<Barrels?>,
) {
  district = hired(quota: 1 + now % 130).district
  var job = Job.restore(
    district,
    earlier.map(barrels => duchess(0, barrels)),
    district.contract.quota + more % 100,
  )
  for move in moves {
    expect Job.restore(district, job.plans(), job.quota) == job
    if move is some(barrels) { job.play(:duchess, barrels) } else { job.undo() }
  }
}
