// The jobs in hand, as plans, and what each move does to them.
import json { Json }
import ./flush { Plan }
import ./job { District, Job }

part proofs/work

// What Start over took from a district.
pub data Cleared { flushes: List<Plan>, draft: Plan?, quota: Int? = none }
Cleared is Json

// By each district's name, the plans of the flushes that have been made, the one that's being made
// for the next, what Undo start over would bring back, and the quota that the flushes were played
// to.
pub data Work {
  flushes: Map<Text, List<Plan>> = Map(),
  drafts: Map<Text, Plan> = Map(),
  cleared: Map<Text, Cleared> = Map(),
  quotas: Map<Text, Int> = Map(),
}

Work is Json

pub fn Work.quota(self, district: District) -> Int {
  district.quota_played_to(@quotas.get(district.name))
}

pub fn Work.plans(self, district: District) -> List<Plan> { @flushes.get(district.name) else [] }

pub fn Work.job(self, district: District) -> Job {
  Job.restore(district, @plans(district), @quota(district))
}

// Whether this job has the saved plans and quota, however far its latest flush has got.
pub fn Work.holds(self, job: Job) -> Bool {
  job.plans() == @plans(job.district) and job.quota == @quota(job.district)
}

// Another version of the page may have saved one for a gate that isn't there.
pub fn Work.draft(self, district: District) -> Plan? {
  plan = try @drafts.get(district.name)
  if district.entrances.has(plan.entrance) { plan } else { none }
}

// Every district but the named one has the flushes, plan, way back and quota that it had.
spec fn Work.keeps_others(self, earlier: Work, name: Str) -> Bool {
  every other: Text { other == name or @agrees_on(earlier, other) }
}

spec fn Work.agrees_on(self, earlier: Work, name: Str) -> Bool {
  @flushes.get(name) == earlier.flushes.get(name)
    and @drafts.get(name) == earlier.drafts.get(name)
    and @cleared.get(name) == earlier.cleared.get(name)
    and @quotas.get(name) == earlier.quotas.get(name)
}

spec fn Work.has_flushes(self, name: Str) -> Bool {
  @flushes.get(name) is some(plans) and not plans.is_empty()
}

// Once a gate has opened, there's no going back to what Start over took.
pub fn Work.keep_job(edit self, job: Job) {
  spec name = job.district.name
  claim @keeps_others(old self, name) and identical(@drafts, old @drafts)
  claim @flushes.get(name) == job.plans() and @quotas.get(name) == job.quota
  claim @cleared.get(name) == if job.flushes.is_empty() { (old @cleared).get(name) } else { none }

  @flushes[job.district.name] = job.plans()
  @quotas[job.district.name] = job.quota
  if not job.flushes.is_empty() { _ = @cleared.swap_remove(job.district.name) }
}

// Another tab may just have started over, and what that one took mustn't be replaced with nothing.
pub fn Work.start_over(edit self, name: Str, first: Plan) {
  claim @keeps_others(old self, name)
  claim if old @has_flushes(name) {
    not @has_flushes(name) and @drafts.get(name) == first and @cleared.has(name)
  } else {
    identical(self, old self)
  }

  flushes = @flushes.get(name) else return
  if flushes.is_empty() { return }
  @cleared[name] = Cleared { flushes, draft: @drafts.get(name), quota: @quotas.get(name) }
  @flushes[name] = []
  @drafts[name] = first
}

pub fn Work.undo_start_over(edit self, name: Str) {
  claim @keeps_others(old self, name) and not @cleared.has(name)
  claim (old @cleared).has(name) or @agrees_on(old self, name)

  Cleared { flushes, draft, quota } = @cleared.swap_remove(name) else return
  @flushes[name] = flushes
  if draft is some(plan) { @drafts[name] = plan } else { _ = @drafts.swap_remove(name) }
  if quota is some(units) { @quotas[name] = units } else { _ = @quotas.swap_remove(name) }
}

// Another tab may just have opened the gate, and its flush mustn't be replaced. Saved flushes that
// can't be played aren't in the logbook, so they don't stand in the way.
pub fn Work.bring_back(edit self, job: Job) {
  spec name = job.district.name
  spec is_begun = (old @flushes).get(name) is some(plans)
    and any plan in plans { Job(job.district).can_open_gate(plan) }
  claim @keeps_others(old self, name)
  claim if is_begun {
    identical(self, old self)
  } else {
    @flushes.get(name) == job.plans()
      and @quotas.get(name) == job.quota
      and (job.flushes.is_empty() or not @cleared.has(name))
  }

  fresh = Job(job.district)
  if not @plans(job.district).any(plan => fresh.can_open_gate(plan)) { @keep_job(job) }
}
