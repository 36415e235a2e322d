// What the browser remembers between visits.
import browser
import json { Json }
import storage
import ./rules/ball { Ball }
import ./rules/districts { districts }
import ./rules/flush { Barrels, Plan }
import ./rules/job { District, Job }
import ./rules/notebook { Notebook }
import ./saving { keeper }

type StarCount = Int where 0 <= it <= 3

// The most stars that have been won in each district, by its name.
data Progress { best: Map<Text, StarCount> = Map() }
Progress is Json

fn Progress.stars(self, district: Str) -> Int { @best.get(district) else 0 }

// Files the stars that the rules give a job under its own district. A worse try never costs a star,
// there or anywhere else.
fn Progress.record(edit self, job: Job) {
  spec name = job.district.name
  claim @best.get(name) == max(job.stars(), (old @best).get(name) else 0)
  claim every other: Text { other == name or @best.get(other) == (old @best).get(other) }

  @best[job.district.name] = max(job.stars(), @stars(job.district.name))
}

// Each district has the better of two tabs' stars, so none is lost and none is made up.
fn Progress.merged(self, other: Progress) -> Progress {
  claim every name: Text { result.stars(name) == max(@stars(name), other.stars(name)) }

  var both = self
  for name, stars in other.best { both.best[name] = max(stars, both.stars(name)) }
  both
}

const progress_key = "sewer-ball-progress"
live progress = storage.slot(progress_key, Progress {}, shows_notice: false)
live progress_keeper = keeper(@progress, progress_key, (theirs, mine) => theirs.merged(mine))

// The stars to show for each district. Its best job vouches for any that the slot has lost.
pub live best_stars = List.filled_by(
  districts.size,
  at => max(@progress.value.stars(districts[at].name), @best_jobs[at]?.stars() else 0),
)

pub fn record_stars(job: Job) {
  if job.stars() <= @progress.value.stars(job.district.name) { return }
  @progress_keeper.change(it => it.record(job))
  if @progress.has_failed { saving.raise_notice() }
}

// What Start over took from a district.
data Cleared { flushes: List<Plan>, draft: Plan?, quota: Int? = none }
Cleared is Json

// By each district's name, the plans of the flushes that have been made, the one that's being made
// for the next, what Undo start over would bring back, and the quota that the flushes were played
// to. They have a slot of their own, so that damage to them costs no stars.
data Work {
  flushes: Map<Text, List<Plan>> = Map(),
  drafts: Map<Text, Plan> = Map(),
  cleared: Map<Text, Cleared> = Map(),
  quotas: Map<Text, Int> = Map(),
}

Work is Json

// Earlier pages saved no quota, and a damaged one is no better than none.
fn Work.quota(self, district: District) -> Int {
  usual = district.contract.quota
  if @quotas.get(district.name) == usual { usual } else { district.first_quota() }
}

fn Work.job(self, district: District) -> Job {
  Job.restore(district, @flushes.get(district.name) else [], @quota(district))
}

// Every district but the named one has the flushes, plan, way back and quota that it had.
spec fn Work.keeps_others(self, earlier: Work, name: Str) -> Bool {
  every other: Text { other == name or @agrees_on(earlier, other) }
}

spec fn Work.agrees_on(self, earlier: Work, name: Str) -> Bool {
  @flushes.get(name) == earlier.flushes.get(name)
    and @drafts.get(name) == earlier.drafts.get(name)
    and @cleared.get(name) == earlier.cleared.get(name)
    and @quotas.get(name) == earlier.quotas.get(name)
}

spec fn Work.has_flushes(self, name: Str) -> Bool {
  @flushes.get(name) is some(plans) and not plans.is_empty()
}

// Once a gate has opened, there's no going back to what Start over took.
fn Work.keep_flushes(edit self, name: Str, plans: [Plan], quota: Int) {
  claim @keeps_others(old self, name) and identical(@drafts, old @drafts)
  claim @flushes.get(name) == plans and @quotas.get(name) == quota
  claim @cleared.get(name) == if plans.is_empty() { (old @cleared).get(name) } else { none }

  @flushes[name] = plans
  @quotas[name] = quota
  if not plans.is_empty() { _ = @cleared.swap_remove(name) }
}

// Another tab may just have started over, and what that one took mustn't be replaced with nothing.
fn Work.start_over(edit self, name: Str, first: Plan) {
  claim @keeps_others(old self, name)
  claim if old @has_flushes(name) {
    not @has_flushes(name) and @drafts.get(name) == first and @cleared.has(name)
  } else {
    identical(self, old self)
  }

  flushes = @flushes.get(name) else return
  if flushes.is_empty() { return }
  @cleared[name] = Cleared { flushes, draft: @drafts.get(name), quota: @quotas.get(name) }
  @flushes[name] = []
  @drafts[name] = first
}

fn Work.undo_start_over(edit self, name: Str) {
  claim @keeps_others(old self, name) and not @cleared.has(name)
  claim (old @cleared).has(name) or @agrees_on(old self, name)

  Cleared { flushes, draft, quota } = @cleared.swap_remove(name) else return
  @flushes[name] = flushes
  if draft is some(plan) { @drafts[name] = plan } else { _ = @drafts.swap_remove(name) }
  if quota is some(units) { @quotas[name] = units } else { _ = @quotas.swap_remove(name) }
}

// Another tab may just have opened the gate, and its flush mustn't be replaced.
fn Work.bring_back(edit self, name: Str, plans: [Plan], quota: Int) {
  claim @keeps_others(old self, name)
  claim if old @has_flushes(name) {
    identical(self, old self)
  } else {
    @flushes.get(name) == plans
      and @quotas.get(name) == quota
      and (plans.is_empty() or not @cleared.has(name))
  }

  if @flushes.get(name)?.is_empty() else true { @keep_flushes(name, plans, quota) }
}

// Start over and then Undo start over puts back the district's flushes, plan and quota, whatever
// plan was chosen in between. A claim can't make a call that edits, so this plays the moves and is
// proved to return true. The page never calls it.
pub fn start_over_loses_nothing(earlier: Work, name: Str, first: Plan, chosen: Plan?) -> Bool {
  claim result

  if earlier.flushes.get(name)?.is_empty() else true { return true }
  var later = earlier
  later.start_over(name, first)
  if chosen is some(plan) { later.drafts[name] = plan }
  later.undo_start_over(name)
  later.flushes.get(name) == earlier.flushes.get(name)
    and later.drafts.get(name) == earlier.drafts.get(name)
    and later.quotas.get(name) == earlier.quotas.get(name)
}

const work_key = "sewer-ball-work"
live work = storage.slot(work_key, Work {}, shows_notice: false)

// Two tabs' flushes can't be made into one job, so those that were saved stand.
live work_keeper = keeper(@work, work_key, (theirs, _) => theirs)

fn change_work(make_change: pure fn(edit Work)) {
  @work_keeper.change(make_change)
  finish_move()
}

pub fn plans(district: District) -> List<Plan> { @work.value.flushes.get(district.name) else [] }
pub fn quota(district: District) -> Int { @work.value.quota(district) }
pub fn job_of(district: District) -> Job { @work.value.job(district) }

pub fn keep_flushes(job: Job) {
  change_work(it => it.keep_flushes(job.district.name, job.plans(), job.quota))
}

// Each flush that can't be saved brings the notice, however often that has been dismissed.
pub fn keep_new_flush(job: Job) {
  keep_flushes(job)
  if @work.has_failed { saving.raise_notice() }
}

// Clears a district's flushes, and leaves `first` in its planner.
pub fn start_over(district: District, first: Plan) {
  change_work(it => it.start_over(district.name, first))
}

pub fn can_undo_start_over(district: District) -> Bool { @work.value.cleared.has(district.name) }

pub fn undo_start_over(district: District) { change_work(it => it.undo_start_over(district.name)) }

pub fn bring_back(job: Job) {
  name = job.district.name
  change_work(it => {
    // Saved flushes that can't be played aren't in the logbook, so they mustn't stand in the way.
    playable = it.job(job.district)
    it.keep_flushes(name, playable.plans(), playable.quota)
    it.bring_back(name, job.plans(), job.quota)
  })
}

// Another version of the page may have saved one for a gate that isn't there.
pub fn draft(district: District) -> Plan? {
  plan = try @work.value.drafts.get(district.name)
  if district.entrances.has(plan.entrance) { plan } else { none }
}

pub fn keep_draft(district: District, plan: Plan) {
  change_work(it => it.drafts[district.name] = plan)
}

// Each district's notebook, by its name. These have a slot of their own too, so that damage to them
// costs no stars or flushes.
data Shelf { notebooks: Map<Text, Notebook> = Map() }
Shelf is Json

fn Shelf.notebook(self, name: Str) -> Notebook { @notebooks.get(name) else Notebook {} }

// Noting a job loses no try, and touches no other district's notebook.
fn Shelf.note(edit self, job: Job) {
  spec name = job.district.name
  claim every other: Text {
    other == name or @notebooks.get(other) == (old @notebooks).get(other)
  }

  claim every made in (old self).notebook(name).tries { @notebook(name).tries.has(made) }

  @notebooks.get_or_insert(job.district.name, Notebook {}).note(job)
}

fn Shelf.merged(self, other: Shelf) -> Shelf {
  var both = self
  for district in districts {
    book = other.notebooks.get(district.name) else continue
    both.notebooks.get_or_insert(district.name, Notebook {}).merge(book, district)
  }

  both
}

const shelf_key = "sewer-ball-notebooks"
live shelf = storage.slot(shelf_key, Shelf {}, shows_notice: false)
live shelf_keeper = keeper(@shelf, shelf_key, (theirs, mine) => theirs.merged(mine))

pub fn notebook_of(district: District) -> Notebook { @shelf.value.notebook(district.name) }

pub live best_jobs = districts.map(district => notebook_of(district).best_job(district))

// Every tab notes what it sees, so this saves only when there's something new.
pub fn note(job: Job) {
  var noted = notebook_of(job.district)
  noted.note(job)
  if noted == notebook_of(job.district) { return }
  @shelf_keeper.change(it => it.note(job))
  if @shelf.has_failed { saving.raise_notice() }
}

// Someone who has asked their device for less motion starts with the camera still.
var wants_less_motion = Window.matches_media("(prefers-reduced-motion: reduce)")
const following_key = "sewer-ball-follows"
live following = storage.slot(following_key, not @wants_less_motion, shows_notice: false)
live following_keeper = keeper(@following, following_key, (theirs, _) => theirs)

pub live follows_ball = @following.value

pub fn set_follows_ball(is_on: Bool) {
  @following_keeper.change(it => it = is_on)
  finish_move()
}

// The district that a tab shows, by its name, and the ball and water that were carried into it.
pub data Place { district: Text = "", ball: Ball = :duchess, barrels: Barrels = 50 }
Place is Json

// This is the tab's own. It holds no work, so a failure to save it brings no notice.
live place = storage.slot("sewer-ball-place", Place {}, area: :session, shows_notice: false)

// A visit by a link or an address is a fresh one, even in a tab that has had the game open before.
pub fn place_to_open() -> Place {
  arrival = window.performance.get_entries_by_type("navigation").first()
  if arrival?.as<PerformanceNavigationTiming>()?.type == :navigate {
    Place {}
  } else {
    @place.value
  }
}

pub fn keep_place(place: Place) { @place.set(place) }

// Tries again to save whatever couldn't be saved.
fn catch_up() {
  @progress_keeper.catch_up()
  @work_keeper.catch_up()
  @shelf_keeper.catch_up()
  @following_keeper.catch_up()
  if @place.has_failed { @place.set(@place.value) }
}

// This doesn't wait for a move, which would then be made on a job that another tab has overtaken.
// It leaves the notice up, since what couldn't be saved may just have given way.
live other_tabs = storage.watch("sewer-ball-", on.outside_change: catch_up())

// The notice goes by itself at the first move that leaves nothing unsaved.
pub fn finish_move() {
  catch_up()
  if not (@progress.has_failed or @work.has_failed or @shelf.has_failed or @following.has_failed) {
    saving.dismiss_notice()
  }
}
