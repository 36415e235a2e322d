// The work in one district: a few flushes, each starting with the silt as the last one left it.
import ./flush { Flush, Plan }
import ./sewer { Sewer }
import ./silt { Silt }

part quota, proofs/job

// Trapping the quota wins a star, and keeping within each of the two limits wins another.
pub data Contract { flushes: Int, quota: Int, spill_limit: Int, water_limit: Int }

// `entrances` are the junctions that have a gate, and `foremans_job` is one way to win three stars.
// `earlier_quota` is what earlier pages asked for, if that was more than the contract does.
pub data District {
  name: Text,
  story: Text,
  sewer: Sewer,
  silt: Silt,
  entrances: List<Int>,
  contract: Contract,
  foremans_job: List<Plan> = [],
  earlier_quota: Int? = none,
}

// Plans are put in order by ball, smallest first, and then by gate and by barrels.
pub fn District.rank(self, plan: Plan) -> (Int, Int, Int) {
  gate = @entrances.find(plan.entrance) else panic("there's no gate at this junction")
  (plan.ball.inches, gate, plan.barrels)
}

pub type Stage = planning | flushing | won | lost

// `quota` is what the job is judged by. It's the contract's, unless the job was played to a higher
// one that gave it another result (see quota.stet).
pub type Job {
  pub readonly district: District,
  pub readonly flushes: List<Flush>,
  pub readonly quota: Int,
}
  // Nobody who's short of the contract's quota, and has a flush left, is asked for more.
  claim @quota == @district.contract.quota
    or @flushes.size >= @district.contract.flushes
    or (@flushes.last()?.silt.trapped else @district.silt.trapped) >= @district.contract.quota

  // However it's played, a district keeps all the silt that it started with.
  claim every flush in @flushes { flush.silt.total == @district.silt.total }
  claim @flushes.size <= max(@district.contract.flushes, 0)

  // Each flush runs in the district's sewer from one of its gates, and ends before the next begins.
  claim every at, flush in @flushes {
    flush.sewer == @district.sewer
      and @district.entrances.has(flush.plan.entrance)
      and (flush.is_over() or at == @flushes.size - 1)
  }
  claim every flush in @flushes {
    if flush.is_over() { flush.ending is not none and flush.silt.suspended.sum() == 0 }
  }

  // No flush takes back what an earlier one trapped or spilled.
  claim every at, flush in @flushes {
    earlier = if at == 0 { @district.silt } else { @flushes[at - 1].silt }
    flush.silt.trapped >= earlier.trapped
      and flush.silt.keeps_spills(earlier, @district.sewer.junctions.size)
  }

pub fn Job.new(take district: District) -> Job {
  claim result.district == district and result.flushes.is_empty() and result.barrels_used() == 0
  claim result.quota == district.contract.quota

  quota = district.contract.quota
  Job { district, flushes: [], quota }
}

// Nothing is left to chance, so a job can be made again from its plans. Each is played to its end,
// and one whose gate won't open is left out.
pub fn Job.replay(take district: District, plans: [Plan]) -> Job {
  claim result.district == district and result.stage() != :flushing
  claim result.quota == district.contract.quota

  var job = Job(district)
  for plan in plans {
    job.open_gate(plan)
    job.finish_flush()
  }

  job
}

// The job as it would be once this plan had been flushed.
pub fn Job.after(self, plan: Plan) -> Job {
  claim result.district == @district and result.quota == @quota and result.stage() != :flushing
  claim if @can_open_gate(plan) {
    Flush.start(@district.sewer, @silt(), plan) is some(begun)
      and begun.outcome() is some(ended)
      and result.flushes == @flushes + [ended]
  }

  var later = self
  later.open_gate(plan)
  later.finish_flush()
  later
}

// The job as it was before its latest `count` flushes.
pub fn Job.rewound(self, count: Int) -> Job {
  claim result.district == @district
  claim if 0 <= count <= @flushes.size { result.flushes == @flushes[..@flushes.size - count] }
  spec usual = @district.contract.quota
  claim if count > 0 and result.silt().trapped < usual { result.quota == usual }
  claim result.quota == @quota or result.quota == usual

  var earlier = self
  for _ in 0..count { earlier.undo() }
  earlier
}

pub fn Job.plans(self) -> List<Plan> { @flushes.map(flush => flush.plan) }

// How many flushes have ended, which is all of them unless the latest is still running.
pub fn Job.finished(self) -> Int {
  claim 0 <= result <= @flushes.size
  claim every at, flush in @flushes { flush.is_over() == (at < result) }

  if @running() is none { @flushes.size } else { @flushes.size - 1 }
}

pub fn Job.silt(self) -> read Silt {
  claim result.settled.sum() + result.suspended.sum() + result.trapped == @district.silt.total
  claim result
    == if @flushes.is_empty() { @district.silt } else { @flushes[@flushes.size - 1].silt }

  if @flushes.last() is some(flush) { flush.silt } else { @district.silt }
}

// The silt that the flush with this index starts from.
fn Job.silt_before(self, index: Int) -> read Silt {
  if index == 0 { @district.silt } else { @flushes[index - 1].silt }
}

pub fn Job.spilled(self) -> Int {
  claim result == @district.sewer.in_rooms(@silt())

  @district.sewer.spilled(@silt())
}

pub fn Job.barrels_used(self) -> Int { @flushes.sum(flush => flush.plan.barrels) }

pub fn Job.running(self) -> read Flush? {
  claim (result is none) == @flushes.all(flush => flush.is_over())
  claim if result is some(flush) { @flushes.last() == flush }

  flush = try @flushes.last()
  if flush.is_over() { none } else { flush }
}

pub fn Job.stage(self) -> Stage {
  // Once the water has run away, meeting the quota wins, even with the last flush.
  spec is_still = every flush in @flushes { flush.is_over() }
  spec is_met = @silt().trapped >= @quota
  spec has_flush_left = @flushes.size < @district.contract.flushes
  claim (result == :flushing) == not is_still
  claim (result == :won) == (is_still and is_met)
  claim (result == :lost) == (is_still and not is_met and not has_flush_left)

  if @running() is not none { return :flushing }
  if @silt().trapped >= @quota { return :won }
  if @flushes.size >= @district.contract.flushes { :lost } else { :planning }
}

pub fn Job.stars(self) -> Int {
  spec terms = @district.contract
  claim (result > 0) == (@stage() == :won)
  claim result == 0 or @silt().trapped >= @quota
  spec is_clean = @spilled() <= terms.spill_limit
  spec is_thrifty = @barrels_used() <= terms.water_limit
  claim if @stage() == :won {
    (result == 3) == (is_clean and is_thrifty) and (result == 2) == (is_clean != is_thrifty)
  }

  claim 0 <= result <= 3

  if @stage() != :won { return 0 }
  var stars = 1
  if @spilled() <= @district.contract.spill_limit { stars += 1 }
  if @barrels_used() <= @district.contract.water_limit { stars += 1 }
  stars
}

// A gate opens only when a flush is due, and for a ball that fits a tunnel there.
pub fn Job.can_open_gate(self, plan: Plan) -> Bool {
  spec is_due = @stage() == :planning and @district.entrances.has(plan.entrance)
  claim result == (is_due and not @district.sewer.bars(plan.entrance, plan.ball))

  @stage() == :planning
    and @district.entrances.has(plan.entrance)
    and @district.sewer.way_on(plan.entrance, plan.ball, @silt()) is not none
}

pub fn Job.open_gate(edit self, plan: Plan) {
  claim @district == old @district and @quota == old @quota and @silt() == old @silt()
  claim if old @can_open_gate(plan) {
    @running() is some(flush)
      and flush.is_at_gate(@district.sewer, old @silt(), plan)
      and @flushes == old @flushes + [flush]
  } else {
    identical(self, old self)
  }

  // All the water that's stored counts as used, from the moment that the gate opens.
  claim if old @can_open_gate(plan) { @barrels_used() == old @barrels_used() + plan.barrels }

  if not @can_open_gate(plan) { return }
  @flushes.push(Flush.start(@district.sewer, @silt(), plan) else panic("the ball doesn't fit"))
}

// Gives the running flush one tick, so all that's proved of `Flush.tick` holds of it.
pub fn Job.tick(edit self) {
  claim @district == old @district and @quota == old @quota
  claim @barrels_used() == old @barrels_used()
  claim if old @running() is some(flush) {
    flush.next() is some(later) and @flushes == old @earlier_flushes() + [later]
  } else {
    identical(self, old self)
  }

  if @stage() == :flushing { @flushes[@flushes.size - 1].tick() }
}

pub fn Job.finish_flush(edit self) {
  claim terminates
  claim @district == old @district and @quota == old @quota
  claim @barrels_used() == old @barrels_used()
  claim @stage() != :flushing
  claim if old @running() is some(flush) {
    flush.outcome() is some(ended) and @flushes == old @earlier_flushes() + [ended]
  } else {
    identical(self, old self)
  }

  if @stage() == :flushing { @flushes[@flushes.size - 1].finish() }
}

// Takes back the latest flush, even if it's still running.
pub fn Job.undo(edit self) {
  claim @district == old @district and @flushes == old @earlier_flushes()
  spec usual = old @district.contract.quota
  claim @quota == if @silt().trapped < usual { usual } else { old @quota }

  // This comes first, since a job breaks its claims while it has lost the flush and kept the quota.
  quota = @quota_after_undo()
  _ = @flushes.pop()
  @quota = quota
}

// All the flushes but the latest.
pub spec fn Job.earlier_flushes(self) -> [Flush] { @flushes[..max(@flushes.size - 1, 0)] }

// What one flush added to the trap, and to the places where nobody wants silt.
pub data Haul { trapped: Int, spilled: Int }

pub fn Job.haul(self, index: Int) -> Haul {
  spec earlier = if index == 0 { @district.silt } else { @flushes[index - 1].silt }
  spec later = @flushes[index].silt
  claim earlier.trapped + result.trapped == later.trapped
  claim @district.sewer.in_rooms(earlier) + result.spilled == @district.sewer.in_rooms(later)
  claim result.trapped >= 0 and result.spilled >= 0

  before = @silt_before(index)
  after = @flushes[index].silt
  Haul {
    trapped: after.trapped - before.trapped,
    spilled: @district.sewer.spilled(after) - @district.sewer.spilled(before),
  }
}
