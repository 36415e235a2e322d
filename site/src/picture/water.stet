// The water of a flush: down the shaft, banked up behind the ball, and squirting out beneath it.
import browser
import ../rules/flush { Flush, steps_per_cell }
import ../rules/sewer { cell_inches }
import ./layout { Course, Point, shaft_crossing, shaft_foot, street }
import ./pen { Pen, line, polygon, speckle }

// The cups of water that it takes to reach the top of the ball.
const cups_to_fill = 3200.0

// The point `back` inches behind the front of the ball, on the way that it came.
fn on_trail(flush: Flush, back: F64, lift: F64) -> Point {
  var tunnel = flush.tunnel
  var along = F64(flush.along) / F64(steps_per_cell) - back / F64(cell_inches)
  for earlier in reverse flush.passed {
    if along >= 0.0 { break }
    tunnel = earlier
    along += F64(earlier.length)
  }

  Course(flush.sewer, tunnel).at(along, lift)
}

// The ball rides a little off the floor, on its own jet.
pub fn ball_center(flush: Flush) -> Point {
  radius = F64(flush.plan.ball.inches) / 2.0
  on_trail(flush, radius, radius + 2.0)
}

pub fn draw_behind(pen: Pen, flush: Flush, clock: F64) {
  foot = shaft_foot(flush.sewer.junctions[flush.plan.entrance])
  if flush.dammed > 0 {
    top = shaft_crossing(flush.sewer, flush.plan.entrance)?.pipe_end() else street - 14.0
    draw_fall(pen, top, foot, clock)
  }

  inches = F64(flush.plan.ball.inches)
  head = inches * 0.92 * min(F64(flush.behind) / cups_to_fill, 1.0).sqrt()
  var surface = List<Point>(), floor = List<Point>(), back = inches / 2.0
  while on_trail(flush, back, 0.0).x > foot.x - 16.0 {
    ripple = (back / 9.0 + clock * 9.0).sin() * min(head / 20.0, 1.0)
    depth = head * (0.3 + 0.7 * (-(back / 150.0).powi(2)).exp()) + ripple
    surface.push(on_trail(flush, back, depth))
    floor.push(on_trail(flush, back, 0.0))
    back += 5.0
  }

  polygon(pen, "rgb(63 169 201 / 0.82)", surface + floor.reversed())
  line(pen, "#bdeefa", 1.6, surface)
  for share in [0.3, 0.6] {
    streak = List.filled_by(floor.size, i => floor[i] + (surface[i] - floor[i]) * share)
    line(
      pen,
      "rgb(220 248 255 / 0.35)",
      1.2,
      streak.reversed(),
      dashes: [16.0, 60.0 * share + 20.0],
      shift: clock * 200.0 * share,
    )
  }
}

// The water is seen from `top` down, since a pipe may hide it above there.
fn draw_fall(pen: Pen, top: F64, foot: Point, clock: F64) {
  fall = [Point { x: foot.x, y: top }, foot - Point { y: 6.0 }]
  line(pen, "#3fa9c9", 13.0, fall)
  for (x, rate) in [(-3.5, 310.0), (3.0, 380.0)] {
    line(
      pen,
      "#bdeefa",
      2.0,
      fall.map(point => point + Point { x }),
      dashes: [13.0, 21.0],
      shift: clock * rate,
    )
  }
}

// Streaks fan out from under the ball and up the bank, further the stronger the jet is.
pub fn draw_jet(pen: Pen, flush: Flush, ball: Point, clock: F64) {
  inches = F64(flush.plan.ball.inches)
  strength = strength_of(flush)

  // The drawn ball trails the rules' by a moment, and its jet has to stay under it.
  lag = ball - ball_center(flush)
  pen.save()
  pen.translate(lag.x, lag.y)
  pen.line_cap = :round
  for rise in [0.05, 0.2, 0.35, 0.5] {
    plume = List.filled_by(9, step => spray(flush, F64(step) / 8.0, inches * rise))
    line(pen, "rgb(70 185 225 / {0.5 * min(strength, 1.0)})", 4.5, plume)
  }

  for index in 0..min(flush.jet * 2 / 3, 60) {
    age = (clock * 2.4 + speckle(index, 1)).floor_mod(1.0)
    rise = inches * 0.5 * speckle(index, 2)
    streak = [age, age + 0.06, age + 0.12].map(part => spray(flush, part, rise))
    line(pen, "rgb(215 246 255 / {1.0 - age * age})", 1.3, streak)
  }

  pen.restore()
}

fn strength_of(flush: Flush) -> F64 { min(F64(flush.jet) / 80.0, 1.3) }

// `part` runs from 0 under the ball to 1 at the jet's tip, which is `rise` off the floor.
fn spray(flush: Flush, part: F64, rise: F64) -> Point {
  inches = F64(flush.plan.ball.inches)
  reach = inches * 0.7 + 32.0 * strength_of(flush)
  on_trail(flush, inches / 2.0 - part * reach, 1.5 + rise * part.powi(3))
}
