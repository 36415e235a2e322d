// How deep the silt looks in each cell. The rules keep a whole bank in one cell, however large it
// is, so the picture lets it slump into a mound.
import ../rules/flush { Flush, steps_per_cell }
import ../rules/job { Job }
import ../rules/sewer { Tunnel }

// The most that the depth can fall from one cell to the next, in inches.
const steepest_face = 9.0

// How much of a tunnel's bore a mound can fill.
const fullest = 0.72

pub fn depths(job: Job) -> List<F64> {
  var inches = job.silt().settled.map(units => F64(units))
  var ball_tunnel: Tunnel? = none
  if job.running() is some(flush) and flush.ending is none {
    heap_bank(edit inches, flush)
    ball_tunnel = flush.tunnel
  }

  for tunnel in job.district.sewer.tunnels {
    if ball_tunnel != tunnel { slump(edit inches, cells_of(tunnel), tunnel) }
  }

  inches
}

// Slides the bank forward as the ball crosses its cell, and on into the next tunnel.
fn heap_bank(edit inches: List<F64>, flush: Flush) {
  var lane = cells_of(flush.tunnel).filter(cell => cell >= flush.cell())
  if flush.sewer.way_on(flush.tunnel.to, flush.plan.ball, flush.silt) is some(way) {
    lane.append(cells_of(way))
  }

  if lane.size > 1 {
    load = F64(flush.load() * (flush.along % steps_per_cell)) / F64(steps_per_cell)
    inches[lane[0]] -= load
    inches[lane[1]] += load
  }

  slump(edit inches, lane, flush.tunnel)
}

fn slump(edit inches: List<F64>, lane: [Int], tunnel: Tunnel) {
  brim = fullest * F64(tunnel.bore.inches)
  room = lane.map(cell => max(inches[cell], brim))
  for _ in 0..4 {
    for step in 1..lane.size {
      (here, next) = (lane[step - 1], lane[step])
      overhang = (inches[here] - inches[next] - steepest_face) / 2.0
      sliding = max(max(overhang, inches[here] - brim), 0.0)
      inches[here] -= sliding
      inches[next] += sliding
    }
  }

  // What the lane's end has no room for backs up toward where it came from.
  for step in reverse 1..lane.size {
    excess = max(inches[lane[step]] - room[step], 0.0)
    inches[lane[step]] -= excess
    inches[lane[step - 1]] += excess
  }
}

fn cells_of(tunnel: Tunnel) -> List<Int> {
  List.filled_by(tunnel.length, step => tunnel.first_cell + step)
}
