import ../rules/districts { districts }
import ../rules/samples { duchess, terrier }

fn route_of(district: Int, plan: Plan) -> Route {
  taken(Job(districts[district]).after(plan).flushes[0])
}

// The fork is at x = 520, and the wide tunnel's cells are 20 inches across. The drain is far lower.
test "a stranded ball's route ends in the tunnel that it really took" {
  route = route_of(0, terrier(0, 55))
  expect 620.0 <= route.end.x < 645.0 and not route.reaches_trap
  expect route.points.last() == route.end and route.points.all(point => point.y < 360.0)
  expect likely(Job(districts[0]), terrier(0, 55)).end == Point { x: 790.0, y: 570.0 }
}

test "a ball that gets to the trap, or wedges, ends at the junction" {
  for (district, x, reaches_trap) in [(0, 1040.0, true), (1, 490.0, false)] {
    route = route_of(district, duchess(0, 100))
    expect (route.end.x - x).abs() < 0.01 and route.reaches_trap == reaches_trap
  }
}
