// The marks that help with a plan.
import browser
import math { tau }
import ../rules/flush { Flush, Plan, steps_per_cell }
import ../rules/job { Job }
import ./layout { Course, Point, floor_at }
import ./pen { Pen, line, shape }
import ./water

const arrow = "M0-9 15 0 0 9z"
const cross = "M2-7 5-10 12-3 19-10 22-7 15 0 22 7 19 10 12 3 5 10 2 7 9 0z"

// A ball's way through the sewer, at about the height of its middle.
pub data Route { points: List<Point>, end: Point, reaches_trap: Bool }

fn lift_of(plan: Plan) -> F64 { F64(plan.ball.inches) / 2.0 + 4.0 }

// Where the ball would go, if the silt stayed as it lies and the water lasted.
pub fn likely(job: Job, plan: Plan) -> Route {
  (sewer, lift) = (job.district.sewer, lift_of(plan))
  tunnels = sewer.likely_route(plan.entrance, plan.ball, job.silt())
  end = sewer.junctions[tunnels.last()?.to else plan.entrance]
  Route {
    points: tunnels.flat_map(tunnel => Course(sewer, tunnel).line(lift)),
    end: floor_at(end) - Point { y: lift },
    reaches_trap: end.site == :trap,
  }
}

// Where a ball really went, as far as its front got.
pub fn taken(flush: Flush) -> Route {
  (last, lift) = (Course(flush.sewer, flush.tunnel), lift_of(flush.plan))
  stop = min(F64(flush.along) / F64(steps_per_cell), last.cells)
  passed = flush.passed.flat_map(tunnel => Course(flush.sewer, tunnel).line(lift))
  Route {
    points: passed + last.line_to(stop, lift),
    end: last.at(stop, lift),
    reaches_trap: flush.has_reached_trap(),
  }
}

// A route is a dotted line, which ends in a cross if that isn't at the trap.
pub fn draw(pen: Pen, route: Route) {
  (color, mark) = if route.reaches_trap { ("#b9f0c6", arrow) } else { ("#ff8f7d", cross) }
  line(pen, color, 3.0, route.points, dashes: [7.0, 9.0])
  shape(pen, color, route.end, mark)
}

// A dashed ring marks each place where the crew had to winch a ball up.
pub fn draw_stops(pen: Pen, job: Job) {
  for flush in job.flushes {
    if flush.ending == :came_out { continue }
    radius = F64(flush.plan.ball.inches) / 2.0
    center = water.ball_center(flush)
    ring = List.filled_by(33, step => {
      angle = tau * F64(step) / 32.0
      center + Point { x: angle.cos(), y: angle.sin() } * (radius - 2.0)
    })

    line(pen, "rgb(240 164 130 / 0.75)", 1.6, ring, dashes: [4.0, 4.0])
  }
}
