// The marks that help with a plan.
import browser
import math { tau }
import ../rules/flush { Plan }
import ../rules/job { Job }
import ./layout { Course, Point, floor_at }
import ./pen { Pen, line, shape }
import ./water

const arrow = "M0-9 15 0 0 9z"
const cross = "M2-7 5-10 12-3 19-10 22-7 15 0 22 7 19 10 12 3 5 10 2 7 9 0z"

// A dotted line shows where the ball would go, and ends in a cross if that isn't the trap.
pub fn draw_forecast(pen: Pen, job: Job, plan: Plan) {
  sewer = job.district.sewer
  route = sewer.likely_route(plan.entrance, plan.ball, job.silt())
  lift = F64(plan.ball.inches) / 2.0 + 4.0
  points = route.flat_map(tunnel => Course(sewer, tunnel).line(lift))
  end = sewer.junctions[route.last()?.to else plan.entrance]
  (color, mark) = if end.site == :trap { ("#b9f0c6", arrow) } else { ("#ff8f7d", cross) }
  line(pen, color, 3.0, points, dashes: [7.0, 9.0])
  shape(pen, color, floor_at(end) - Point { y: lift }, mark)
}

// A dashed ring marks each place where the crew had to winch a ball up.
pub fn draw_stops(pen: Pen, job: Job) {
  for flush in job.flushes {
    if flush.ending == :came_out { continue }
    radius = F64(flush.plan.ball.inches) / 2.0
    center = water.ball_center(flush)
    ring = List.filled_by(33, step => {
      angle = tau * F64(step) / 32.0
      center + Point { x: angle.cos(), y: angle.sin() } * (radius - 2.0)
    })

    line(pen, "rgb(240 164 130 / 0.75)", 1.6, ring, dashes: [4.0, 4.0])
  }
}
