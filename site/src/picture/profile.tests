import ../rules/ball { Ball }
import ../rules/districts { districts }
import ../rules/flush { Barrels, Plan }

test "gentle silt is drawn just as it lies" {
  job = Job(districts[0])
  expect depths(job) == job.silt().settled.map(units => F64(units))
}

test "a bank is spread ahead of the ball, and the picture neither adds silt nor loses any" {
  var job = Job(districts[0])
  job.open_gate(Plan { ball: :duchess, entrance: 0, barrels: 90 })
  while job.stage() == :flushing {
    (flush, inches) = (copy job.flushes[0], depths(job))
    expect inches.sum().is_near(F64(flush.silt.settled.sum()), 0.001)
    expect inches[flush.tunnel.first_cell..flush.cell()].all(depth => depth == 0.0)
    job.tick()
  }
}

// The last ten cells of this 36-inch tunnel are left with 41 units, falling to 20 at its end.
test "a bank that's too long for the rest of its tunnel isn't drawn as a plug at the end" {
  job = Job.replay(districts[2], [Plan { ball: :terrier, entrance: 0, barrels: 40 }])
  last = job.district.sewer.tunnels[5].end_cell() - 1
  expect job.silt().settled[last] == 20
  expect depths(job)[last] < 30.0
}

test "after any flushes, each tunnel is drawn with its own silt, and no fuller than it is" (
  choice: u8,
  moves: List<(Ball, u8, Barrels)>,
) {
  district = districts[choice % districts.size]
  job = Job.replay(district, moves.map(((ball, gate, barrels)) => {
    Plan { ball, entrance: district.entrances[gate % district.entrances.size], barrels }
  }))

  (inches, units) = (depths(job), job.silt().settled)
  for tunnel in district.sewer.tunnels {
    (first, end) = (tunnel.first_cell, tunnel.end_cell())
    expect inches[first..end].sum().is_near(F64(units[first..end].sum()), 0.001)

    // A mound may spread over a cell, but never fills more than three quarters of the bore there.
    expect every cell in first..end {
      0.0 <= inches[cell] <= max(F64(units[cell]), 0.75 * F64(tunnel.bore.inches)) + 0.001
    }
  }
}
