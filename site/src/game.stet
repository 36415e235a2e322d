// What the player has chosen, and how each district's job stands.
import ./bookmark { Bookmark }
import ./notice
import ./records
import ./rules/ball { Ball }
import ./rules/districts { districts }
import ./rules/flush { Barrels, Plan, ticks_per_second }
import ./rules/job { Job }
import ./rules/work { Work }
import ./slots

// A hidden tab gets no frames, so any longer gap between two counts as this many milliseconds.
pub const longest_frame = 250.0

// The saved work leads. It says which flushes each district has had, and every move that changes
// them changes it.
live work = slots.work.value

// The jobs follow it, by `follow_work`. They're its plans played out, and all that they add is how
// far a running flush has got.
var jobs: List<Job> = districts.map(district => @work.job(district))

// Where this tab is. Its slot only has a copy, for the next reload.
var bookmark = Bookmark.opening(slots.bookmark.value, records.best_stars)

// How far the running flush is toward its next tick, from 0 to 1.
pub var part_tick = 0.0

pub live district_index = @bookmark.district_index() else panic("the tab is in no district")
pub live district = districts[@district_index]
pub live job = @jobs[@district_index]
pub live stage = @job.stage()

pub live plan = plan_for(@job, @bookmark)
pub live can_open_gate = @job.can_open_gate(@plan)
pub live can_undo_start_over = @work.cleared.has(@district.name)

live book = records.notebook_of(@district)
pub live best_job = records.best_jobs[@district_index]

// The plans that have been tried from this position. There are none unless a flush is due.
pub live tries = @book.tried(@job)

// What came of the plan that's in the planner, if it's one of those.
pub live tried: Job? = if @tries.has(@plan) { @job.after(@plan) } else { none }

fn plan_for(job: Job, carried: Bookmark) -> Plan {
  if job.stage() == :planning and @work.draft(job.district) is some(draft) { return draft }
  job.flushes.last()?.plan
    else Plan { ball: carried.ball, entrance: job.district.entrances[0], barrels: carried.barrels }
}

// Every move ends here. It's the next chance to save whatever couldn't be saved before.
pub fn finish_move() { notice.update(:move_ended(is_all_saved: slots.catch_up())) }

fn change_work(make_change: pure fn(edit Work), is_of_flush: Bool = false) {
  slots.work.change(make_change, is_of_flush: is_of_flush)
  finish_move()
}

// This job is just what the work will hold, so it's shown as it is and isn't played again. That's
// what leaves a new flush running, to be watched.
fn keep_job(take job: Job, is_of_flush: Bool = false) {
  change_work(it => it.keep_job(job), is_of_flush: is_of_flush)
  @jobs[@district_index] = job
}

pub fn visit(index: Int) {
  @bookmark = Bookmark { district: districts[index].name, ball: @plan.ball, barrels: @plan.barrels }
  finish_move()
}

pub fn choose(plan: Plan) {
  name = @district.name
  change_work(it => it.drafts[name] = plan)
}

pub fn choose_ball(ball: Ball) { choose(Plan { ..@plan, ball }) }
pub fn store_water(barrels: Barrels) { choose(Plan { ..@plan, barrels }) }

pub fn choose_entrance(entrance: Int) {
  if @stage == :planning { choose(Plan { ..@plan, entrance }) }
}

pub fn open_gate() {
  var opened = @job
  opened.open_gate(@plan)
  keep_job(opened, is_of_flush: true)
}

pub fn skip() {
  @jobs[@district_index].finish_flush()
  finish_move()
}

// The plan that's taken back is left in the planner, since the player will want to adjust it.
pub fn undo() {
  choose(@job.flushes.last()?.plan else return)
  keep_job(@job.rewound(1))
}

pub fn start_over() {
  (name, first) = (@district.name, @job.flushes.first()?.plan else return)
  change_work(it => it.start_over(name, first))
}

pub fn undo_start_over() {
  name = @district.name
  change_work(it => it.undo_start_over(name))
}

pub fn bring_back_best_job() {
  best = @best_job else return
  change_work(it => it.bring_back(best))
}

task save_bookmark {
  restart on @bookmark

  slots.bookmark.set(@bookmark)
}

// A job may be won by watching, by Skip, or by a reload that plays its last flush to the end.
// A best job's stars are saved too, in case they were lost before.
task save_stars {
  restart on @jobs.map(job => job.stars()), records.best_stars

  for job in @jobs { records.record_stars(job) }
  for best in records.best_jobs { records.record_stars(best else continue) }
}

// A flush may end in any of those ways too, or come with what another tab or an earlier page saved.
// It's noted again if a notebook loses it, to damage or to two tabs that save at the same moment.
task note_flushes {
  restart on @jobs.map(job => (job.plans(), job.finished())), districts.map(records.notebook_of)

  for job in @jobs { records.note(job) }
}

// Whether it was this tab or another that changed the work, a job that differs is made again.
task follow_work {
  restart on districts.map(district => (@work.plans(district), @work.quota(district)))

  for index, district in districts {
    if not @work.holds(@jobs[index]) { @jobs[index] = @work.job(district) }
  }
}

task run_flush {
  run while @stage == :flushing

  var last_frame = await Window.next_frame()
  loop {
    now = await Window.next_frame()
    @part_tick += min(now - last_frame, longest_frame) / 1000.0 * F64(ticks_per_second)
    last_frame = now
    while @part_tick >= 1.0 {
      @jobs[@district_index].tick()
      @part_tick -= 1.0
    }
  }
}
