// The rules move in ticks and whole units. This trails a moment behind them, so that the picture
// moves smoothly.
import ../rules/flush { Plan }
import ../rules/job { Job }
import ./layout { Point, floor_at, room_at }
import ./profile
import ./water

// A ball that has further than this to go was lifted out by the crew, so it doesn't glide there.
const longest_glide = 130.0

pub data Motion { clock: F64 = 0.0, depths: List<F64>, ball: Point, spin: F64 = 0.4 }

pub fn Motion.new(job: Job, plan: Plan) -> Motion {
  Motion { depths: profile.depths(job), ball: ball_center(job, plan) }
}

pub fn Motion.advance(edit self, job: Job, plan: Plan, seconds: F64) {
  @clock += seconds
  for cell, depth in profile.depths(job) {
    @depths[cell] += (depth - @depths[cell]) * ease(16.0, seconds)
  }

  gap = ball_center(job, plan) - @ball
  if gap.x.hypot(gap.y) > longest_glide {
    @ball += gap
  } else {
    step = gap * ease(if job.running()?.ending == :came_out { 4.0 } else { 16.0 }, seconds)
    @ball += step
    @spin += step.x.hypot(step.y).copysign(step.x) / (F64(plan.ball.inches) / 2.0)
  }
}

// The share of a gap to close in this time. The higher the rate, the sooner it's closed.
pub fn ease(rate: F64, seconds: F64) -> F64 { 1.0 - (-rate * seconds).exp() }

fn ball_center(job: Job, plan: Plan) -> Point {
  junctions = job.district.sewer.junctions
  radius = F64(plan.ball.inches) / 2.0
  if job.stage() != :planning and job.flushes.last() is some(flush) {
    if flush.ending != :came_out { return water.ball_center(flush) }
    end = junctions[flush.tunnel.to]
    floor = if end.site == :trap { F64(end.y) } else { room_at(end).bottom() }
    return Point { x: room_at(end).middle() + 14.0, y: floor - radius }
  }

  floor_at(junctions[plan.entrance]) - Point { x: radius, y: radius }
}
