// The silt, wherever it is: on the beds, in the water, in the trap, or in someone's cellar.
import browser
import ../rules/flush { Flush }
import ../rules/sewer { Sewer }
import ../rules/silt { Silt }
import ./layout { Area, Course, Point, room_at }
import ./pen { Pen, box, disc, glow, line, polygon, speckle }

const silt_color = "#a87838"
const crust_color = "#dcae62"

// The beds are painted twice, the second time a little lower, which leaves a pale crust on top.
pub fn draw_beds(pen: Pen, sewer: Sewer, depths: [F64]) {
  for (color, sunk) in [(crust_color, 0.0), (silt_color, 1.8)] {
    for tunnel in sewer.tunnels {
      course = Course(sewer, tunnel)
      surface = surface_of(course, depths[tunnel.first_cell..tunnel.end_cell()], sunk)

      // Each bed tapers off past its ends, so that it runs into the next one without a step.
      (toe, heel) = (course.at(course.cells + 0.6, 0.0), course.at(-0.6, 0.0))
      polygon(pen, color, surface + [toe] + course.line(0.0).reversed() + [heel])
    }
  }
}

// A thread of water runs over the silt in every tunnel, as fast as its flow is strong.
pub fn draw_trickles(pen: Pen, sewer: Sewer, silt: Silt, depths: [F64], clock: F64) {
  for tunnel in sewer.tunnels {
    surface = surface_of(Course(sewer, tunnel), depths[tunnel.first_cell..tunnel.end_cell()], -1.2)
    shift = clock * F64(tunnel.flow(silt))
    line(pen, "rgb(110 200 225 / 0.6)", 1.6, surface, dashes: [14.0, 9.0, 4.0, 13.0], shift: shift)
  }
}

// Each suspended unit is one speck. The water moves a cell at each tick, so a speck's place is
// keyed by its cell less the ticks, which stays the same as it travels.
pub fn draw_suspended(pen: Pen, flush: Flush, depths: [F64], part_tick: F64) {
  for tunnel in flush.sewer.tunnels {
    course = Course(flush.sewer, tunnel)
    for cell in tunnel.first_cell..tunnel.end_cell() {
      units = flush.silt.suspended[cell]
      if units == 0 { continue }
      (along, puff) = (F64(cell - tunnel.first_cell) + part_tick - 1.0, cell - flush.ticks)
      bed = min(depths[cell], course.bore - 10.0)
      glow(pen, "200 155 85", min(0.1 * F64(units), 0.5), course.at(along + 0.5, bed + 6.0), 20.0)
      for unit in 0..units {
        lift = bed + 3.0 + (course.bore - bed - 6.0) * 0.7 * speckle(puff, 2 * unit).powi(2)
        speck = course.at(along + speckle(puff, 2 * unit + 1), lift)
        disc(pen, "#f0cd8a", speck, 1.4)
      }
    }
  }
}

// A smooth line through each cell's depth, less `sunk` inches.
fn surface_of(course: Course, depths: [F64], sunk: F64) -> List<Point> {
  List.filled_by(depths.size * 4 + 1, step => {
    along = F64(step) / 4.0
    course.at(along, (depth_at(depths, along) - sunk).clamp(0.0, course.bore))
  })
}

// Blends the three nearest cells, with the weights of a quadratic spline.
fn depth_at(depths: [F64], along: F64) -> F64 {
  last = depths.size - 1
  cell = along.floor().to_int_clamped(0, last)
  across = along - F64(cell)
  (behind, ahead) = ((1.0 - across).powi(2) / 2.0, across.powi(2) / 2.0)
  depths[max(cell - 1, 0)] * behind
    + depths[cell] * (1.0 - behind - ahead)
    + depths[min(cell + 1, last)] * ahead
}

// The trap's pit is full to a dashed line when it holds the quota.
const quota_depth = 52.0

pub fn draw_rooms(pen: Pen, sewer: Sewer, silt: Silt, quota: Int) {
  for cell, junction in sewer.junctions {
    room = room_at(junction)
    match junction.site {
      :joint => continue
      :trap => draw_pit(pen, room, F64(silt.trapped) / F64(quota))
      :spill(_) => draw_heap(pen, room, silt.settled[cell])
    }
  }
}

fn draw_pit(pen: Pen, room: Area, share_of_quota: F64) {
  depth = quota_depth * share_of_quota
  box(pen, crust_color, room.left, room.bottom() - depth, room.width, depth)
  if depth > 2.0 {
    box(pen, silt_color, room.left, room.bottom() - depth + 2.0, room.width, depth - 2.0)
  }

  y = room.bottom() - quota_depth
  line(pen, "#8fd6a0", 1.5, [Point { x: room.left, y }, Point { x: room.right(), y }], dashes: [
    6.0, 4.0,
  ])
}

// A heap leans on the wall under the drain, and spreads across the room as it grows.
fn draw_heap(pen: Pen, room: Area, units: Int) {
  if units == 0 { return }
  rise = min(4.2 * F64(units).sqrt(), room.height - 20.0)
  slope = List.filled_by(22, step => {
    x = room.width * F64(step) / 21.0
    Point { x: room.left + x, y: room.bottom() - rise * (-(x / (2.0 * rise)).powi(2)).exp() }
  })

  floor = [Point { x: room.right(), y: room.bottom() }, Point { x: room.left, y: room.bottom() }]
  polygon(pen, silt_color, slope + floor)
  line(pen, crust_color, 1.8, slope)
}
