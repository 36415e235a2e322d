// The work in one district: a few flushes, each starting with the silt as the last one left it.
import ./flush { Flush, Plan }
import ./sewer { Sewer }
import ./silt { Silt }

// Trapping the quota wins a star, and keeping within each of the two limits wins another.
pub data Contract { flushes: Int, quota: Int, spill_limit: Int, water_limit: Int }

// `entrances` are the junctions that have a gate.
pub data District {
  name: Text,
  story: Text,
  sewer: Sewer,
  silt: Silt,
  entrances: List<Int>,
  contract: Contract,
}

pub type Stage = planning | flushing | won | lost

pub type Job { pub readonly district: District, pub readonly flushes: List<Flush> }
  // However it's played, a district keeps all the silt that it started with.
  claim every flush in @flushes { flush.silt.total == @district.silt.total }
  claim @flushes.size <= max(@district.contract.flushes, 0)

pub fn Job.new(take district: District) -> Job { Job { district, flushes: [] } }

pub fn Job.silt(self) -> read Silt {
  claim result.settled.sum() + result.suspended.sum() + result.trapped == @district.silt.total

  if @flushes.last() is some(flush) { flush.silt } else { @district.silt }
}

pub fn Job.spilled(self) -> Int { @district.sewer.spilled(@silt()) }

pub fn Job.barrels_used(self) -> Int { @flushes.sum(flush => flush.plan.barrels) }

pub fn Job.running(self) -> read Flush? {
  flush = try @flushes.last()
  if flush.is_over() { none } else { flush }
}

pub fn Job.stage(self) -> Stage {
  if @running() is not none { return :flushing }
  if @silt().trapped >= @district.contract.quota { return :won }
  if @flushes.size >= @district.contract.flushes { :lost } else { :planning }
}

pub fn Job.stars(self) -> Int {
  spec terms = @district.contract
  claim (result > 0) == (@stage() == :won)
  claim result == 0 or @silt().trapped >= terms.quota
  claim if @stage() == :won {
    (result == 3) == (@spilled() <= terms.spill_limit and @barrels_used() <= terms.water_limit)
  }

  if @stage() != :won { return 0 }
  var stars = 1
  if @spilled() <= @district.contract.spill_limit { stars += 1 }
  if @barrels_used() <= @district.contract.water_limit { stars += 1 }
  stars
}

// Does nothing unless a flush is due, and the ball fits a tunnel at one of the entrances.
pub fn Job.open_gate(edit self, plan: Plan) {
  claim @district == old @district and @silt() == old @silt()

  if @stage() != :planning or not @district.entrances.has(plan.entrance) { return }
  @flushes.push(Flush.start(@district.sewer, @silt(), plan) else return)
}

pub fn Job.tick(edit self) {
  claim @district == old @district

  if @stage() == :flushing { @flushes[@flushes.size - 1].tick() }
}

pub fn Job.finish_flush(edit self) {
  claim @district == old @district

  if @stage() == :flushing { @flushes[@flushes.size - 1].finish() }
}

// Takes back the latest flush, even if it's still running.
pub fn Job.undo(edit self) {
  claim @district == old @district

  _ = @flushes.pop()
}

// What one flush added to the trap, and to the places where nobody wants silt.
pub data Haul { trapped: Int, spilled: Int }

pub fn Job.haul(self, index: Int) -> Haul {
  before = if index == 0 { @district.silt } else { @flushes[index - 1].silt }
  after = @flushes[index].silt
  Haul {
    trapped: after.trapped - before.trapped,
    spilled: @district.sewer.spilled(after) - @district.sewer.spilled(before),
  }
}
