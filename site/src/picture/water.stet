// The water of a flush: down the shaft, banked up behind the ball, and squirting out beneath it.
import browser
import ../rules/flush { Flush, steps_per_cell }
import ../rules/sewer { cell_inches }
import ./layout { Course, Point, shaft_foot, street }
import ./pen { Pen, disc, glow, line, polygon, speckle }

// The cups of water that it takes to reach the top of the ball.
const cups_to_fill = 3200.0

// The point `back` inches behind the front of the ball, on the way that it came.
pub fn on_trail(flush: Flush, back: F64, lift: F64) -> Point {
  var tunnel = flush.tunnel
  var along = F64(flush.along) / F64(steps_per_cell) - back / F64(cell_inches)
  for earlier in reverse flush.passed {
    if along >= 0.0 { break }
    tunnel = earlier
    along += F64(earlier.length)
  }

  Course(flush.sewer, tunnel).at(along, lift)
}

pub fn draw_behind(pen: Pen, flush: Flush, clock: F64) {
  foot = shaft_foot(flush.sewer.junctions[flush.plan.entrance])
  if flush.dammed > 0 { draw_fall(pen, foot, clock) }

  inches = F64(flush.plan.ball.inches)
  head = inches * 0.92 * min(F64(flush.behind) / cups_to_fill, 1.0).sqrt()
  var surface = List<Point>(), floor = List<Point>(), back = inches / 2.0
  while on_trail(flush, back, 0.0).x > foot.x - 16.0 {
    ripple = (back / 9.0 + clock * 9.0).sin() * min(head / 20.0, 1.0)
    depth = head * (0.3 + 0.7 * (-(back / 150.0).powi(2)).exp()) + ripple
    surface.push(on_trail(flush, back, depth))
    floor.push(on_trail(flush, back, 0.0))
    back += 5.0
  }

  polygon(pen, "rgb(63 169 201 / 0.82)", surface + floor.reversed())
  line(pen, "#bdeefa", 1.6, surface)
  for share in [0.3, 0.6] {
    streak = List.filled_by(floor.size, i => floor[i] + (surface[i] - floor[i]) * share)
    line(
      pen,
      "rgb(220 248 255 / 0.35)",
      1.2,
      streak.reversed(),
      dashes: [16.0, 60.0 * share + 20.0],
      shift: clock * 200.0 * share,
    )
  }
}

fn draw_fall(pen: Pen, foot: Point, clock: F64) {
  fall = [Point { x: foot.x, y: street - 14.0 }, foot - Point { y: 6.0 }]
  line(pen, "#3fa9c9", 13.0, fall)
  for (x, rate) in [(-3.5, 310.0), (3.0, 380.0)] {
    line(
      pen,
      "#bdeefa",
      2.0,
      fall.map(point => point + Point { x }),
      dashes: [13.0, 21.0],
      shift: clock * rate,
    )
  }
}

// Streaks fan out from under the ball, further and wider the stronger the jet is.
pub fn draw_jet(pen: Pen, flush: Flush, clock: F64) {
  inches = F64(flush.plan.ball.inches)
  strength = min(F64(flush.jet) / 90.0, 1.3)
  glow(pen, "150 230 250", 0.4 * strength, on_trail(flush, inches * 0.15, 5.0), 34.0)
  for index in 0..min(flush.jet / 2, 44) {
    age = (clock * 2.4 + speckle(index, 1)).floor_mod(1.0)
    rise = inches * 0.6 * speckle(index, 2).powi(2)
    streak = [age, age + 0.07, age + 0.14].map(part => {
      on_trail(flush, inches / 2.0 - part * (inches + 55.0 * strength), 2.0 + rise * part * part)
    })

    line(pen, "rgb(205 244 255 / {0.95 * (1.0 - age)})", 1.8, streak)
    if index % 4 == 0 { disc(pen, "rgb(255 255 255 / {1.0 - age})", streak[2], 1.4) }
  }
}
