// The silt, wherever it is: on the beds, in the water, in the trap, or in someone's cellar.
import browser
import ../rules/job { District }
import ../rules/sewer { Sewer }
import ../rules/silt { Silt }
import ./layout { Area, Course, Point, room_at }
import ./pen { Pen, box, line, polygon }

const silt_color = "#a87838"
const crust_color = "#dcae62"

pub fn draw_beds(pen: Pen, sewer: Sewer, depths: [F64]) {
  for tunnel in sewer.tunnels {
    course = Course(sewer, tunnel)
    surface = surface_of(course, depths[tunnel.first_cell..tunnel.end_cell()], 0.0)
    under_crust = surface_of(course, depths[tunnel.first_cell..tunnel.end_cell()], 1.8)
    floor = course.line(0.0).reversed()
    polygon(pen, crust_color, surface + floor)
    polygon(pen, silt_color, under_crust + floor)
  }
}

// A smooth line through each cell's depth, less `sunk` inches.
fn surface_of(course: Course, depths: [F64], sunk: F64) -> List<Point> {
  List.filled_by(depths.size * 4 + 1, step => {
    along = F64(step) / 4.0
    course.at(along, (depth_at(depths, along) - sunk).clamp(0.0, course.bore))
  })
}

// Blends the three nearest cells, with the weights of a quadratic spline.
fn depth_at(depths: [F64], along: F64) -> F64 {
  last = depths.size - 1
  cell = along.floor().to_int_clamped(0, last)
  across = along - F64(cell)
  (behind, ahead) = ((1.0 - across).powi(2) / 2.0, across.powi(2) / 2.0)
  depths[max(cell - 1, 0)] * behind
    + depths[cell] * (1.0 - behind - ahead)
    + depths[min(cell + 1, last)] * ahead
}

// The trap's pit is full to a dashed line when it holds the quota.
const quota_depth = 52.0

pub fn draw_rooms(pen: Pen, district: District, silt: Silt) {
  for cell, junction in district.sewer.junctions {
    room = room_at(junction)
    match junction.site {
      :joint => continue
      :trap => draw_pit(pen, room, F64(silt.trapped) / F64(district.contract.quota))
      :spill(_) => draw_heap(pen, room, silt.settled[cell])
    }
  }
}

fn draw_pit(pen: Pen, room: Area, share_of_quota: F64) {
  depth = quota_depth * share_of_quota
  box(pen, crust_color, room.left, room.bottom() - depth, room.width, depth)
  if depth > 2.0 {
    box(pen, silt_color, room.left, room.bottom() - depth + 2.0, room.width, depth - 2.0)
  }

  y = room.bottom() - quota_depth
  line(pen, "#8fd6a0", 1.5, [Point { x: room.left, y }, Point { x: room.right(), y }], dashes: [
    6.0, 4.0,
  ])
}

// A heap leans on the wall under the drain, and spreads across the room as it grows.
fn draw_heap(pen: Pen, room: Area, units: Int) {
  if units == 0 { return }
  rise = min(4.2 * F64(units).sqrt(), room.height - 20.0)
  slope = List.filled_by(22, step => {
    x = room.width * F64(step) / 21.0
    Point { x: room.left + x, y: room.bottom() - rise * (-(x / (2.0 * rise)).powi(2)).exp() }
  })

  floor = [Point { x: room.right(), y: room.bottom() }, Point { x: room.left, y: room.bottom() }]
  polygon(pen, silt_color, slope + floor)
  line(pen, crust_color, 1.8, slope)
}
