// The ball itself: oak staves, bound with riveted iron.
import browser
import math { pi, tau }
import ./layout { Point }
import ./pen { Pen, box, disc }

// `spin` is how far it has turned, in radians.
pub fn draw(pen: Pen, center: Point, radius: F64, spin: F64) {
  pen.save()
  pen.translate(center.x, center.y)
  pen.scale(radius, radius)
  disc(pen, "#c8553a", Point {}, 1.0)
  pen.clip()

  pen.save()
  pen.rotate(spin)
  draw_staves(pen)
  for _ in 0..2 {
    draw_band(pen)
    pen.rotate(pi / 2.0)
  }

  disc(pen, "#e9b95c", Point {}, 0.19)
  pen.restore()

  // The light stays where it is while the ball turns.
  shine = pen.create_radial_gradient(-0.35, -0.45, 0.05, 0, 0, 1.05)
  shine.add_color_stop(0, "rgb(255 240 210 / 0.5)")
  shine.add_color_stop(0.5, "rgb(120 60 30 / 0)")
  shine.add_color_stop(1, "rgb(15 5 5 / 0.55)")
  pen.fill_style = shine
  pen.fill_rect(-1, -1, 2, 2)
  pen.restore()
}

fn draw_staves(pen: Pen) {
  pen.stroke_style = "#7d2d1f"
  pen.line_width = 0.035
  for bulge in [0.36, 0.62, 0.84] {
    pen.begin_path()
    pen.ellipse(0, 0, bulge, 1, 0, 0, tau)
    pen.stroke()
  }
}

fn draw_band(pen: Pen) {
  box(pen, "#33353d", -1.0, -0.11, 2.0, 0.22)
  for x in [-0.8, -0.48, 0.48, 0.8] { disc(pen, "#c9ccd4", Point { x }, 0.05) }
}
