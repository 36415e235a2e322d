// What the browser remembers between visits.
import browser
import json { Json }
import storage
import ./keeper { keeper }
import ./notice
import ./rules/ball { Ball }
import ./rules/districts { districts }
import ./rules/flush { Barrels, Plan }
import ./rules/job { District, Job }
import ./rules/notebook { Notebook }
import ./rules/progress { Progress }
import ./rules/shelf { Shelf }
import ./rules/work { Work }

const progress_key = "sewer-ball-progress"
live progress = storage.slot(progress_key, Progress {}, shows_notice: false)
live progress_keeper = keeper(@progress, progress_key, (theirs, mine) => theirs.merged(mine))

// The stars to show for each district. Its best job vouches for any that the slot has lost.
pub live best_stars = List.filled_by(
  districts.size,
  at => max(@progress.value.stars(districts[at].name), @best_jobs[at]?.stars() else 0),
)

pub fn record_stars(job: Job) {
  if job.stars() <= @progress.value.stars(job.district.name) { return }
  @progress_keeper.change(it => it.record(job), is_of_flush: true)
}

// The flushes have a slot of their own, so that damage to them costs no stars.
const work_key = "sewer-ball-work"
live work = storage.slot(work_key, Work {}, shows_notice: false)

// Two tabs' flushes can't be made into one job, so those that were saved stand.
live work_keeper = keeper(@work, work_key, (theirs, _) => theirs)

fn change_work(make_change: pure fn(edit Work), is_of_flush: Bool = false) {
  @work_keeper.change(make_change, is_of_flush: is_of_flush)
  finish_move()
}

pub fn plans(district: District) -> List<Plan> { @work.value.flushes.get(district.name) else [] }
pub fn quota(district: District) -> Int { @work.value.quota(district) }
pub fn job_of(district: District) -> Job { @work.value.job(district) }

pub fn keep_flushes(job: Job, is_new: Bool = false) {
  change_work(it => it.keep_flushes(job.district.name, job.plans(), job.quota), is_of_flush: is_new)
}

// Clears a district's flushes, and leaves `first` in its planner.
pub fn start_over(district: District, first: Plan) {
  change_work(it => it.start_over(district.name, first))
}

pub fn can_undo_start_over(district: District) -> Bool { @work.value.cleared.has(district.name) }

pub fn undo_start_over(district: District) { change_work(it => it.undo_start_over(district.name)) }

pub fn bring_back(job: Job) {
  name = job.district.name
  change_work(it => {
    // Saved flushes that can't be played aren't in the logbook, so they mustn't stand in the way.
    playable = it.job(job.district)
    it.keep_flushes(name, playable.plans(), playable.quota)
    it.bring_back(name, job.plans(), job.quota)
  })
}

// Another version of the page may have saved one for a gate that isn't there.
pub fn draft(district: District) -> Plan? {
  plan = try @work.value.drafts.get(district.name)
  if district.entrances.has(plan.entrance) { plan } else { none }
}

pub fn keep_draft(district: District, plan: Plan) {
  change_work(it => it.drafts[district.name] = plan)
}

// So do the notebooks, so that damage to them costs no stars or flushes.
const shelf_key = "sewer-ball-notebooks"
live shelf = storage.slot(shelf_key, Shelf {}, shows_notice: false)
live shelf_keeper = keeper(@shelf, shelf_key, (theirs, mine) => theirs.merged(mine))

pub fn notebook_of(district: District) -> Notebook { @shelf.value.notebook(district.name) }

pub live best_jobs = districts.map(district => notebook_of(district).best_job(district))

// Every tab notes what it sees, so this saves only when there's something new.
pub fn note(job: Job) {
  var noted = notebook_of(job.district)
  noted.note(job)
  if noted == notebook_of(job.district) { return }
  @shelf_keeper.change(it => it.note(job), is_of_flush: true)
}

// Someone who has asked their device for less motion starts with the camera still.
var wants_less_motion = Window.matches_media("(prefers-reduced-motion: reduce)")
const following_key = "sewer-ball-follows"
live following = storage.slot(following_key, not @wants_less_motion, shows_notice: false)
live following_keeper = keeper(@following, following_key, (theirs, _) => theirs)

pub live follows_ball = @following.value

pub fn set_follows_ball(is_on: Bool) {
  @following_keeper.change(it => it = is_on)
  finish_move()
}

// The district that a tab shows, by its name, and the ball and water that were carried into it.
pub data Place { district: Text = "", ball: Ball = :duchess, barrels: Barrels = 50 }
Place is Json

// This is the tab's own. It holds no work, so a failure to save it brings no notice.
live place = storage.slot("sewer-ball-place", Place {}, area: :session, shows_notice: false)

// A visit by a link or an address is a fresh one, even in a tab that has had the game open before.
pub fn place_to_open() -> Place {
  arrival = window.performance.get_entries_by_type("navigation").first()
  if arrival?.as<PerformanceNavigationTiming>()?.type == :navigate {
    Place {}
  } else {
    @place.value
  }
}

pub fn keep_place(place: Place) { @place.set(place) }

// Tries again to save whatever couldn't be saved, and returns whether that leaves nothing for the
// notice to tell of. This is the one list of the slots, so a new one goes here.
fn catch_up() -> Bool {
  are_saved = [
    @progress_keeper.catch_up(),
    @work_keeper.catch_up(),
    @shelf_keeper.catch_up(),
    @following_keeper.catch_up(),
  ]

  if @place.has_failed { @place.set(@place.value) }
  not are_saved.has(false)
}

// This doesn't wait for a move, which would then be made on a job that another tab has overtaken.
// It leaves the notice up, since what couldn't be saved may just have given way.
live other_tabs = storage.watch("sewer-ball-", on.outside_change: _ = catch_up())

pub fn finish_move() { notice.update(:move_ended(is_all_saved: catch_up())) }
