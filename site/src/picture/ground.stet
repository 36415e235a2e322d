// The earth under the street, and the brickwork that's cut through it.
import browser
import random { Rng }
import ../rules/job { District }
import ../rules/sewer { Sewer }
import ./layout {
  Course, Crossing, Point, floor_at, height, room_at, shaft_crossing, shaft_foot, street, width,
}
import ./pen { Pen, box, cover, disc, line, polygon, shape }

const strata: List<Text> = ["#3d2f2a", "#362a27", "#3a2d26", "#2e2524", "#272021"]
const brick = "#8f4f3a"
const mortar = "#4a2a22"
const iron = "#6b7780"
const wall = 9.0
const hollow = "#141b1f"

pub fn draw(pen: Pen, edit rng: Rng, district: District) {
  sewer = district.sewer
  courses = sewer.tunnels.map(tunnel => Course(sewer, tunnel)) + stubs(district)
  rooms = sewer.junctions.filter(junction => junction.site != :joint).map(room_at)
  shafts = district.entrances.map(entrance => shaft_foot(sewer.junctions[entrance]))
  draw_earth(pen, edit rng)

  // All the walls go down before any hollow, so that the tunnels open into each other.
  for foot in shafts { draw_shaft(pen, foot) }
  for entrance in district.entrances { draw_pipe(pen, sewer, entrance) }
  for course in courses { draw_wall(pen, course) }
  for room in rooms { cover(pen, "#6f6a66", room, margin: wall) }
  for foot in shafts { box(pen, hollow, foot.x - 11.0, foot.y - 84.0, 22.0, 64.0) }
  for course in courses { draw_hollow(pen, course) }
  for course in courses { line(pen, "#a8654a", 3.0, course.line(-1.5)) }
  for entrance in district.entrances { draw_hidden_pipe(pen, sewer, entrance) }
}

// A sewer that begins at an entrance runs back a short way, to meet the shaft.
fn stubs(district: District) -> List<Course> {
  heads = district.entrances.filter(at => district.sewer.tunnels.all(tunnel => tunnel.to != at))
  heads.map(head => {
    end = floor_at(district.sewer.junctions[head])
    Course { start: end - Point { x: 94.0 }, end, cells: 5.0, bore: 60.0 }
  })
}

fn draw_earth(pen: Pen, edit rng: Rng) {
  for layer, color in strata {
    (top, phase) = (street + 108.0 * F64(layer), rng.float() * 6.0)
    swell = if layer == 0 { 0.0 } else { 14.0 }
    edge = List.filled_by(61, step => {
      x = 20.0 * F64(step)
      Point { x, y: top + swell * ((x / 170.0 + phase).sin() + 0.3 * (x / 47.0).sin()) }
    })

    polygon(pen, color, edge + [Point { x: width, y: height }, Point { y: height }])
  }

  for _ in 0..700 {
    color = if rng.chance(0.5) { "rgb(255 225 190 / 0.06)" } else { "rgb(0 0 0 / 0.16)" }
    disc(pen, color, underground(edit rng), 0.8 + rng.float().powi(5) * 7.0)
  }

  bone = "M-10-2a3 3 0 1 0-3 2 3 3 0 1 0 3 2h20a3 3 0 1 0 3-2 3 3 0 1 0-3-2z"
  urn = "M-4-12h8l-1 4Q13-2 3 12h-6Q-13-2-3-8z"
  key = "M-6-1a5 5 0 1 0 0 2H6v4h2V1h2v4h2v-6z"
  for index in 0..12 {
    shape(pen, "rgb(235 215 180 / 0.13)", underground(edit rng), [bone, urn, key][index % 3])
  }

  box(pen, "#23202a", 0.0, street, width, 10.0)
  kerb = [Point { y: street + 4.0 }, Point { x: width, y: street + 4.0 }]
  line(pen, "#6b6570", 7.0, kerb, dashes: [11.0, 2.0])
}

fn underground(edit rng: Rng) -> Point {
  Point { x: rng.float() * width, y: street + 24.0 + rng.float() * (height - street) }
}

fn draw_shaft(pen: Pen, foot: Point) {
  middle = [Point { x: foot.x, y: street }, foot - Point { y: 20.0 }]
  line(pen, "#5f3a2e", 34.0, middle)
  line(pen, mortar, 34.0, middle, dashes: [1.0, 8.0])
  line(pen, hollow, 22.0, middle)
  line(pen, "#39444a", 12.0, middle, dashes: [2.0, 9.0])
}

// A shaft that has to get past a tunnel isn't cut open there, so it can't seem to open into it.
// It's an iron pipe, on which the tunnel casts a shadow.
fn draw_pipe(pen: Pen, sewer: Sewer, entrance: Int) {
  crossing = shaft_crossing(sewer, entrance) else return
  (x, end) = (shaft_foot(sewer.junctions[entrance]).x, crossing.pipe_end())
  box(pen, iron, x - 17.0, street, 34.0, end - street)
  box(pen, "#9aa7b0", x - 11.0, street, 6.0, end - street)
  box(pen, "#4a545c", x + 9.0, street, 8.0, end - street)
  for top in [street, end - 7.0] { box(pen, "#8794a0", x - 21.0, top, 42.0, 7.0) }
  for depth in [8.0, 16.0] {
    box(pen, "rgb(0 0 0 / 0.35)", x - 17.0, crossing.floor, 34.0, wall + depth)
  }
}

// Dashes carry the pipe's edges across the tunnel that hides it.
fn draw_hidden_pipe(pen: Pen, sewer: Sewer, entrance: Int) {
  Crossing { roof, floor } = shaft_crossing(sewer, entrance) else return
  middle = shaft_foot(sewer.junctions[entrance]).x
  for x in [middle - 16.0, middle + 16.0] {
    line(pen, iron, 1.6, [Point { x, y: roof + 2.0 }, Point { x, y: floor - 2.0 }], dashes: [
      4.0, 4.0,
    ])
  }
}

fn draw_wall(pen: Pen, course: Course) {
  middle = course.line(course.bore / 2.0)
  for corner in [course.start - Point { x: wall }, course.end] {
    box(pen, brick, corner.x, corner.y - course.bore - wall, wall, course.bore + 2.0 * wall)
  }

  line(pen, brick, course.bore + 2.0 * wall, middle)
  line(pen, mortar, course.bore + 2.0 * wall, middle, dashes: [1.2, 7.0])
}

// The far wall shows through the cut, in courses of dim bricks.
fn draw_hollow(pen: Pen, course: Course) {
  // These two strips hide the seams where tunnels meet.
  for foot in [course.start, course.end - Point { x: 2.0 }] {
    box(pen, hollow, foot.x, foot.y - course.bore, 2.0, course.bore)
  }

  line(pen, hollow, course.bore, course.line(course.bore / 2.0))
  for row in 0..course.bore.to_int_clamped() / 6 {
    lift = 3.0 + 6.0 * F64(row)
    shade = "rgb(120 150 155 / {0.17 - 0.14 * lift / course.bore})"
    line(pen, shade, 5.0, course.line(lift), dashes: [14.0, 1.2], shift: 7.5 * F64(row % 2))
  }
}
