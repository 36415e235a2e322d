// What the player has chosen, and how each district's job stands.
import ./rules/ball { Ball }
import ./rules/districts { districts }
import ./rules/flush { Barrels, Plan, ticks_per_second }
import ./rules/job { Job }
import ./saved

// A hidden tab gets no frames, so any longer gap between two counts as this many milliseconds.
pub const longest_frame = 250.0

// Every district keeps its job while the player looks at another.
var jobs: List<Job> = districts.map(district => Job(district))

// The page opens at the first district that hasn't been won.
pub var district_index: Int = districts.find_where(it => saved.best_stars(it.name) == 0) else 0

pub var plan = Plan {
  ball: :duchess,
  entrance: districts[@district_index].entrances[0],
  barrels: 50,
}

// How far the running flush is toward its next tick, from 0 to 1.
pub var part_tick = 0.0

pub live district = districts[@district_index]
pub live job = @jobs[@district_index]
pub live stage = @job.stage()

pub live can_open_gate = @job.can_open_gate(@plan)

pub fn visit(index: Int) {
  if index == @district_index { return }
  @district_index = index
  @plan = @job.flushes.last()?.plan else Plan { ..@plan, entrance: @district.entrances[0] }
}

pub fn choose_ball(ball: Ball) { @plan.ball = ball }
pub fn store_water(barrels: Barrels) { @plan.barrels = barrels }

pub fn choose_entrance(entrance: Int) {
  if @stage == :planning { @plan.entrance = entrance }
}

pub fn open_gate() { @jobs[@district_index].open_gate(@plan) }

pub fn skip() {
  @jobs[@district_index].finish_flush()
  saved.record_stars(@job)
}

// The plan that's taken back is left in the planner, since the player will want to adjust it.
pub fn undo() {
  @plan = @job.flushes.last()?.plan else return
  @jobs[@district_index].undo()
}

pub fn start_over() {
  @plan = @job.flushes.first()?.plan else return
  @jobs[@district_index] = Job(@district)
}

task run_flush {
  run while @stage == :flushing

  var last_frame = await Window.next_frame()
  loop {
    now = await Window.next_frame()
    @part_tick += min(now - last_frame, longest_frame) / 1000.0 * F64(ticks_per_second)
    last_frame = now
    while @part_tick >= 1.0 {
      @jobs[@district_index].tick()
      @part_tick -= 1.0
    }

    saved.record_stars(@job)
  }
}
