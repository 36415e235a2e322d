// What the player has chosen, and how each district's job stands.
import ./rules/ball { Ball }
import ./rules/districts { districts }
import ./rules/flush { Barrels, Plan, ticks_per_second }
import ./rules/job { Job }
import ./saved

// A hidden tab gets no frames, so any longer gap between two counts as this many milliseconds.
pub const longest_frame = 250.0

// Every district keeps its job while the player looks at another.
var jobs: List<Job> = districts.map(saved.job_of)

// A reload goes back to where the tab was, and a fresh visit opens the first district with no star.
var opening = saved.place_to_open()

pub var district_index: Int =
  districts.find_where(it => it.name == @opening.district) else saved.best_stars.find(0) else 0

// A district where nothing has been chosen yet starts with the ball and water from the one before.
var carried: (Ball, Barrels) = (@opening.ball, @opening.barrels)

// How far the running flush is toward its next tick, from 0 to 1.
pub var part_tick = 0.0

pub live district = districts[@district_index]
pub live job = @jobs[@district_index]
pub live stage = @job.stage()

pub live plan = plan_for(@job, @carried.0, @carried.1)
pub live can_open_gate = @job.can_open_gate(@plan)
pub live can_undo_start_over = saved.can_undo_start_over(@district)

live book = saved.notebook_of(@district)
pub live best_job = saved.best_jobs[@district_index]

// The plans that have been tried from this position. There are none unless a flush is due.
pub live tries = @book.tried(@job)

// What came of the plan that's in the planner, if it's one of those.
pub live tried: Job? = if @tries.has(@plan) { @job.after(@plan) } else { none }

fn plan_for(job: Job, ball: Ball, barrels: Barrels) -> Plan {
  if job.stage() == :planning and saved.draft(job.district) is some(draft) { return draft }
  job.flushes.last()?.plan else Plan { ball, entrance: job.district.entrances[0], barrels }
}

pub fn visit(index: Int) {
  @carried = (@plan.ball, @plan.barrels)
  @district_index = index
  saved.finish_move()
}

pub fn choose(plan: Plan) { saved.keep_draft(@district, plan) }

pub fn choose_ball(ball: Ball) { choose(Plan { ..@plan, ball }) }
pub fn store_water(barrels: Barrels) { choose(Plan { ..@plan, barrels }) }

pub fn choose_entrance(entrance: Int) {
  if @stage == :planning { choose(Plan { ..@plan, entrance }) }
}

pub fn open_gate() {
  @jobs[@district_index].open_gate(@plan)
  saved.keep_flushes(@job, is_new: true)
}

pub fn skip() {
  @jobs[@district_index].finish_flush()
  saved.finish_move()
}

// The plan that's taken back is left in the planner, since the player will want to adjust it.
pub fn undo() {
  choose(@job.flushes.last()?.plan else return)
  @jobs[@district_index].undo()
  saved.keep_flushes(@job)
}

pub fn start_over() {
  saved.start_over(@district, @job.flushes.first()?.plan else return)
  @jobs[@district_index] = Job(@district)
}

pub fn undo_start_over() {
  saved.undo_start_over(@district)
  @jobs[@district_index] = saved.job_of(@district)
}

pub fn bring_back_best_job() {
  saved.bring_back(@best_job else return)
  @jobs[@district_index] = saved.job_of(@district)
}

task keep_place {
  restart on @district_index, @carried

  saved.keep_place(saved.Place { district: @district.name, ball: @carried.0, barrels: @carried.1 })
}

// A job may be won by watching, by Skip, or by a reload that plays its last flush to the end.
// A best job's stars are saved too, in case they were lost before.
task save_stars {
  restart on @jobs.map(job => job.stars()), saved.best_stars

  for job in @jobs { saved.record_stars(job) }
  for best in saved.best_jobs { saved.record_stars(best else continue) }
}

// A flush may end in any of those ways too, or come with what another tab or an earlier page saved.
// It's noted again if a notebook loses it, to damage or to two tabs that save at the same moment.
task note_flushes {
  restart on @jobs.map(job => (job.plans(), job.finished())), districts.map(saved.notebook_of)

  for job in @jobs { saved.note(job) }
}

// Without this, a move in this tab would save over the flushes that were made in another.
task follow_other_tabs {
  restart on districts.map(district => (saved.plans(district), saved.quota(district)))

  for index, district in districts {
    shown = (@jobs[index].plans(), @jobs[index].quota)
    if shown != (saved.plans(district), saved.quota(district)) {
      @jobs[index] = saved.job_of(district)
    }
  }
}

task run_flush {
  run while @stage == :flushing

  var last_frame = await Window.next_frame()
  loop {
    now = await Window.next_frame()
    @part_tick += min(now - last_frame, longest_frame) / 1000.0 * F64(ticks_per_second)
    last_frame = now
    while @part_tick >= 1.0 {
      @jobs[@district_index].tick()
      @part_tick -= 1.0
    }
  }
}
