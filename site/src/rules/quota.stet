// Which quota a job is judged by. A district's quota may have been lowered since a job was saved,
// as The Grand Collector's was from 600 to 550, and that mustn't change the job's result. So:
//
// 1. A new job has the contract's quota.
// 2. A saved job was played to the earlier quota, unless it was saved with the contract's.
// 3. It keeps the earlier quota only if the contract's would change its result.
// 4. It gives that up once Undo takes it back to less than the contract's.
part of job

// Rule 2. Earlier pages saved no quota, and a damaged one is no better than none.
pub fn District.quota_played_to(self, saved: Int?) -> Int {
  if saved == @contract.quota { @contract.quota } else { @earlier_quota else @contract.quota }
}

// Rule 3. Makes again a job that was played to `quota`, with the result that it had.
pub fn Job.restore(district: District, plans: [Plan], quota: Int) -> Job {
  require quota >= district.contract.quota
  spec was = Job.replay(district.with_quota(quota), plans)
  claim result.district == district and result.flushes == was.flushes
  claim result.stage() == was.stage() and result.stars() == was.stars()
  claim if was.stage() == :lost { result.quota == quota }
  claim result.quota
    == if was.would_change_under(district.contract.quota) { quota } else { district.contract.quota }

  played = Job.replay(district.with_quota(quota), plans)
  kept = if played.would_change_under(district.contract.quota) {
    quota
  } else {
    district.contract.quota
  }

  Job { district, flushes: played.flushes, quota: kept }
}

// Whether this lower quota would have ended the job sooner, won it, or left it fewer units short.
fn Job.would_change_under(self, lower: Int) -> Bool {
  match @stage() {
    :lost => true
    :planning | :flushing => @silt().trapped >= lower
    :won => @trapped_before_latest() >= lower
  }
}

// Makes again a best job, or gives none if its plans don't win. It's saved with no quota and needs
// none. A job stops as soon as its quota is met, so plans that go on to meet the earlier quota were
// played to that one.
pub fn Job.restore_win(district: District, plans: [Plan]) -> Job? {
  spec earlier = Job.restore(district, plans, district.earlier_quota else district.contract.quota)
  spec meant = if earlier.stage() == :won { earlier } else { Job.replay(district, plans) }
  claim (result is not none) == (meant.stage() == :won)
  claim if result is some(job) { job == meant }

  restored = Job.restore(district, plans, district.quota_played_to(none))
  if restored.stage() == :won { return restored }
  replayed = Job.replay(district, plans)
  if replayed.stage() == :won { replayed } else { none }
}

// Rule 4.
fn Job.quota_after_undo(self) -> Int {
  usual = @district.contract.quota
  if @trapped_before_latest() < usual { usual } else { @quota }
}

fn Job.trapped_before_latest(self) -> Int { @silt_before(max(@flushes.size - 1, 0)).trapped }

pub fn District.with_quota(self, quota: Int) -> District {
  District { ..self, contract: Contract { ..@contract, quota } }
}
