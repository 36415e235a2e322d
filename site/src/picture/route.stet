// A dotted line shows where the ball would go, and ends in a cross if that isn't the trap.
import browser
import ../rules/flush { Plan }
import ../rules/job { Job }
import ./layout { Course, Point, floor_at }
import ./pen { Pen, line, shape }

const arrow = "M0-9 15 0 0 9z"
const cross = "M2-7 5-10 12-3 19-10 22-7 15 0 22 7 19 10 12 3 5 10 2 7 9 0z"

pub fn draw(pen: Pen, job: Job, plan: Plan) {
  sewer = job.district.sewer
  route = sewer.likely_route(plan.entrance, plan.ball, job.silt())
  lift = F64(plan.ball.inches) / 2.0 + 4.0
  points = route.flat_map(tunnel => Course(sewer, tunnel).line(lift))
  end = sewer.junctions[route.last()?.to else plan.entrance]
  (color, mark) = if end.site == :trap { ("#b9f0c6", arrow) } else { ("#ff8f7d", cross) }
  line(pen, color, 3.0, points, dashes: [7.0, 9.0])
  shape(pen, color, floor_at(end) - Point { y: lift }, mark)
}
