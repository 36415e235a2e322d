import ../rules/districts { districts }
import ../rules/flush { Plan }

test "gentle silt is drawn just as it lies" {
  job = Job(districts[0])
  expect depths(job) == job.silt().settled.map(units => F64(units))
}

test "a bank is spread ahead of the ball, and the picture neither adds silt nor loses any" {
  var job = Job(districts[0])
  job.open_gate(Plan { ball: :duchess, entrance: 0, barrels: 90 })
  while job.stage() == :flushing {
    (flush, inches) = (copy job.flushes[0], depths(job))
    expect inches.sum().is_near(F64(flush.silt.settled.sum()), 0.001)
    expect inches[flush.tunnel.first_cell..flush.cell()].all(depth => depth == 0.0)
    job.tick()
  }
}
