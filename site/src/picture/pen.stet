// The few shapes that the whole picture is made of.
import browser
import math { tau }
import ./layout { Area, Point }

pub type Pen = CanvasRenderingContext2D

pub fn box(pen: Pen, color: Str, left: F64, top: F64, width: F64, height: F64) {
  pen.fill_style = color
  pen.fill_rect(left, top, width, height)
}

// Fills an area, and `margin` more on every side.
pub fn cover(pen: Pen, color: Str, area: Area, margin: F64 = 0.0) {
  (left, top) = (area.left - margin, area.top - margin)
  box(pen, color, left, top, area.width + 2.0 * margin, area.height + 2.0 * margin)
}

pub fn disc(pen: Pen, color: Str, center: Point, radius: F64) {
  pen.fill_style = color
  pen.begin_path()
  pen.arc(center.x, center.y, radius, 0, tau)
  pen.fill()
}

// A pool of light. `rgb` is three numbers, as in "255 200 120".
pub fn glow(pen: Pen, rgb: Str, strength: F64, center: Point, radius: F64) {
  light = pen.create_radial_gradient(center.x, center.y, 0, center.x, center.y, radius)
  light.add_color_stop(0, "rgb({rgb} / {strength})")
  light.add_color_stop(1, "rgb({rgb} / 0)")
  pen.fill_style = light
  pen.fill_rect(center.x - radius, center.y - radius, 2.0 * radius, 2.0 * radius)
}

fn follow(pen: Pen, points: [Point]) {
  pen.begin_path()
  for point in points { pen.line_to(point.x, point.y) }
}

pub fn polygon(pen: Pen, color: Str, corners: [Point]) {
  follow(pen, corners)
  pen.fill_style = color
  pen.fill()
}

pub fn line(
  pen: Pen,
  color: Str,
  width: F64,
  points: [Point],
  dashes: [F64] = [],
  shift: F64 = 0.0,
) {
  follow(pen, points)
  pen.stroke_style = color
  pen.line_width = width
  pen.set_line_dash(dashes)
  pen.line_dash_offset = -shift
  pen.stroke()
  pen.set_line_dash(List<F64>())
}

// Fills an SVG path, with its origin at `at`.
pub fn shape(pen: Pen, color: Str, at: Point, path: Str) {
  pen.save()
  pen.translate(at.x, at.y)
  pen.fill_style = color
  pen.fill(Path2D(path))
  pen.restore()
}

// A number from 0 up to 1 that looks random, and is always the same for the same arguments.
pub fn speckle(a: Int, b: Int) -> F64 {
  ((F64(a) * 12.9898 + F64(b) * 78.233).sin() * 43758.5453).floor_mod(1.0)
}
