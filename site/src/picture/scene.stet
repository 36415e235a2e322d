// Puts the parts of the cutaway together, over its backdrop.
import browser
import ../rules/flush { Plan, most_barrels }
import ../rules/job { Job }
import ../words
import ./gates { Gate }
import ./globe
import ./layout { Course, Point, floor_at }
import ./mud
import ./pen { Pen, line, shape }
import ./profile
import ./signs

pub fn draw(pen: Pen, job: Job, plan: Plan, letter_size: F64) {
  sewer = job.district.sewer
  draw_gates(pen, job, plan)
  mud.draw_beds(pen, sewer, profile.depths(job))
  mud.draw_rooms(pen, job.district, job.silt())
  draw_route(pen, job, plan)

  radius = F64(plan.ball.inches) / 2.0
  globe.draw(
    pen,
    floor_at(sewer.junctions[plan.entrance]) - Point { x: radius, y: radius },
    radius,
    0.4,
  )
  for sign in signs.for_tunnels(sewer, job.silt()) + signs.for_rooms(job) {
    signs.draw(pen, sign, letter_size)
  }
}

fn draw_gates(pen: Pen, job: Job, plan: Plan) {
  for entrance in job.district.entrances {
    is_chosen = entrance == plan.entrance
    level = if is_chosen { F64(plan.barrels) / F64(most_barrels) } else { 0.0 }
    letter = words.gate_letter(job.district, entrance)
    gates.draw(pen, job.district.sewer.junctions[entrance], Gate {
      letter,
      is_chosen,
      level,
      is_open: false,
    })
  }
}

// A dotted line shows where the ball would go, and ends in a cross if that isn't the trap.
fn draw_route(pen: Pen, job: Job, plan: Plan) {
  sewer = job.district.sewer
  route = sewer.likely_route(plan.entrance, plan.ball, job.silt())
  lift = F64(plan.ball.inches) / 2.0 + 4.0
  end = sewer.junctions[route.last()?.to else plan.entrance]
  color = if end.site == :trap { "#b9f0c6" } else { "#ff8f7d" }
  line(pen, color, 3.0, route.flat_map(tunnel => Course(sewer, tunnel).line(lift)), dashes: [
    7.0, 9.0,
  ])

  arrow = "M0-9 15 0 0 9z"
  cross = "M2-7 5-10 12-3 19-10 22-7 15 0 22 7 19 10 12 3 5 10 2 7 9 0z"
  shape(
    pen,
    color,
    floor_at(end) - Point { y: lift },
    if end.site == :trap { arrow } else { cross },
  )
}
