// Puts the parts of the cutaway together, over its backdrop.
import browser
import ../rules/flush { Plan, cups_per_barrel, most_barrels }
import ../rules/job { Job }
import ../words
import ./gates { Gate }
import ./globe
import ./motion { Motion }
import ./mud
import ./pen { Pen }
import ./route
import ./signs
import ./water

// `tried` is the job as the plan left it, if it has been tried here. `part_tick` is how far the
// running flush is toward its next tick, from 0 to 1.
pub fn draw(
  pen: Pen,
  job: Job,
  plan: Plan,
  tried: Job?,
  motion: Motion,
  part_tick: F64,
  letter_size: F64,
) {
  sewer = job.district.sewer
  running = job.running()
  draw_gates(pen, job, plan)
  if running is some(flush) { water.draw_behind(pen, flush, motion.clock) }
  mud.draw_beds(pen, sewer, motion.depths)
  mud.draw_trickles(pen, sewer, job.silt(), motion.depths, motion.clock)
  mud.draw_rooms(pen, sewer, job.silt(), job.quota)
  lettering = signs.for_tunnels(job) + signs.for_rooms(job)
  for sign in lettering { signs.draw_pin(pen, sign, letter_size) }
  if job.stage() == :planning {
    route.draw_stops(pen, job)
    way = if tried?.flushes.last() is some(flush) {
      route.taken(flush)
    } else {
      route.likely(job, plan)
    }

    route.draw(pen, way)
  }

  globe.draw(pen, motion.ball, F64(plan.ball.inches) / 2.0, motion.spin)
  if running is some(flush) {
    mud.draw_suspended(pen, flush, motion.depths, part_tick)
    if flush.ending != :came_out { water.draw_jet(pen, flush, motion.ball, motion.clock) }
  }

  for sign in lettering { signs.draw(pen, sign, letter_size) }
}

fn draw_gates(pen: Pen, job: Job, plan: Plan) {
  cups = match job.stage() {
    :planning => plan.barrels * cups_per_barrel
    :flushing | :won | :lost => job.running()?.dammed else 0
  }

  for entrance in job.district.entrances {
    is_chosen = entrance == plan.entrance
    gate = Gate {
      letter: words.gate_letter(job.district, entrance),
      is_chosen,
      level: if is_chosen { F64(cups) / F64(most_barrels * cups_per_barrel) } else { 0.0 },
      is_open: is_chosen and job.stage() == :flushing,
    }

    gates.draw(pen, job.district.sewer.junctions[entrance], gate)
  }
}
