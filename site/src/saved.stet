// What the browser remembers between visits.
import json { Json }
import storage
import ./rules/flush { Plan }
import ./rules/job { District, Job }

type StarCount = Int where 0 <= it <= 3

// The most stars that have been won in each district, by its name.
data Progress { best: Map<Text, StarCount> = Map() }
Progress is Json

fn Progress.stars(self, district: Str) -> Int { @best.get(district) else 0 }

// Files the stars that the rules give a job under its own district. A worse try never costs a star,
// there or anywhere else.
fn Progress.record(edit self, job: Job) {
  spec name = job.district.name
  claim @best.get(name) == max(job.stars(), (old @best).get(name) else 0)
  claim every other: Text { other == name or @best.get(other) == (old @best).get(other) }

  @best[job.district.name] = max(job.stars(), @stars(job.district.name))
}

live progress = storage.slot("sewer-ball-progress", Progress {})

pub fn best_stars(district: Str) -> Int { @progress.value.stars(district) }

// Even a win that's no better is saved, since the save of the best one may have failed.
pub fn record_stars(job: Job) {
  if job.stage() == :won { @progress.change(it => it.record(job)) }
}

// What Start over took from a district.
data Cleared { flushes: List<Plan>, draft: Plan? }
Cleared is Json

// By each district's name, the plans of the flushes that have been made, the one that's being made
// for the next, and what Undo start over would bring back. They have a slot of their own, so that
// damage to them costs no stars.
data Work {
  flushes: Map<Text, List<Plan>> = Map(),
  drafts: Map<Text, Plan> = Map(),
  cleared: Map<Text, Cleared> = Map(),
}

Work is Json

// Once a gate has opened, there's no going back to what Start over took.
fn Work.keep_flushes(edit self, name: Str, plans: [Plan]) {
  @flushes[name] = plans
  if not plans.is_empty() { _ = @cleared.swap_remove(name) }
}

// Another tab may just have started over, and what that one took mustn't be replaced with nothing.
fn Work.start_over(edit self, name: Str, first: Plan) {
  flushes = @flushes.get(name) else return
  if flushes.is_empty() { return }
  @cleared[name] = Cleared { flushes, draft: @drafts.get(name) }
  @flushes[name] = []
  @drafts[name] = first
}

fn Work.undo_start_over(edit self, name: Str) {
  Cleared { flushes, draft } = @cleared.swap_remove(name) else return
  @flushes[name] = flushes
  if draft is some(plan) { @drafts[name] = plan } else { _ = @drafts.swap_remove(name) }
}

live work = storage.slot("sewer-ball-work", Work {})

pub fn plans(district: District) -> List<Plan> { @work.value.flushes.get(district.name) else [] }

pub fn keep_flushes(job: Job) {
  @work.change(it => it.keep_flushes(job.district.name, job.plans()))
}

// Clears a district's flushes, and leaves `first` in its planner.
pub fn start_over(district: District, first: Plan) {
  @work.change(it => it.start_over(district.name, first))
}

pub fn can_undo_start_over(district: District) -> Bool { @work.value.cleared.has(district.name) }

pub fn undo_start_over(district: District) { @work.change(it => it.undo_start_over(district.name)) }

// Another version of the page may have saved one for a gate that isn't there.
pub fn draft(district: District) -> Plan? {
  plan = try @work.value.drafts.get(district.name)
  if district.entrances.has(plan.entrance) { plan } else { none }
}

pub fn keep_draft(district: District, plan: Plan) {
  @work.change(it => it.drafts[district.name] = plan)
}

// Someone who has asked their device for less motion starts with the camera still.
var wants_less_motion = Window.matches_media("(prefers-reduced-motion: reduce)")
live following = storage.slot("sewer-ball-follows", not @wants_less_motion)

pub live follows_ball = @following.value

pub fn set_follows_ball(is_on: Bool) { @following.set(is_on) }
