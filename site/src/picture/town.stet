// The street above the sewer, at dusk.
import browser
import random { Rng }
import ./layout { Point, street, width }
import ./pen { Pen, box, disc, glow, polygon, shape }

const wall_colors: List<Text> = ["#3b3550", "#463a52", "#33384f", "#4d3d4c", "#3a4257"]
const roof_color = "#211f33"

pub fn draw(pen: Pen, edit rng: Rng) {
  draw_sky(pen, edit rng)
  draw_skyline(pen, edit rng)

  var left = -20.0
  while left < width {
    bays = rng.between(2, 4)
    draw_house(pen, edit rng, left, bays)
    left += house_width(bays) + (if rng.chance(0.3) { 34.0 } else { 0.0 })
  }

  for lamp in 0..6 {
    draw_lamp(pen, Point { x: 20.0 + 226.0 * F64(lamp), y: street })
  }

  for _ in 0..5 { draw_stroller(pen, edit rng) }
}

fn draw_sky(pen: Pen, edit rng: Rng) {
  sky = pen.create_linear_gradient(0, 0, 0, street)
  sky.add_color_stop(0, "#1c2747")
  sky.add_color_stop(0.4, "#66527a")
  sky.add_color_stop(0.8, "#f0a070")
  pen.fill_style = sky
  pen.fill_rect(0, 0, width, street)

  for _ in 0..60 {
    star = Point { x: rng.float() * width, y: rng.float() * 56.0 }
    disc(pen, "rgb(255 255 255 / {0.8 - star.y / 80.0})", star, 0.4 + rng.float() * 0.7)
  }

  moon = Point { x: 760.0 + rng.float() * 380.0, y: 32.0 }
  glow(pen, "255 240 200", 0.3, moon, 60.0)
  disc(pen, "#fbf0d0", moon, 13.0)
}

fn draw_skyline(pen: Pen, edit rng: Rng) {
  dome = "M-34 0V-84h8a26 30 0 0 1 23-30v-14h6v14a26 30 0 0 1 23 30h8V0z"
  spire = "M-11 0V-98L0-146 11-98V0z"
  stack = "M-7 0-4-126h-2v-5H6v5H4L7 0z"
  for index in 0..30 {
    at = Point { x: 42.0 * F64(index), y: street }
    rise = 34.0 + rng.float() * 44.0
    box(pen, "#5d4d70", at.x, street - rise, 43.0, rise)
    if index % 4 == 2 {
      shape(pen, "#5d4d70", at, [dome, spire, stack, spire][rng.below(4)])
    }
  }
}

fn house_width(bays: Int) -> F64 { 12.0 + 20.0 * F64(bays) }

fn draw_house(pen: Pen, edit rng: Rng, left: F64, bays: Int) {
  (floors, right) = (rng.between(2, 3), left + house_width(bays))
  eaves = street - 10.0 - 23.0 * F64(floors)
  pitch = if rng.chance(0.5) { house_width(bays) / 2.0 } else { 8.0 }
  box(pen, roof_color, left + 9.0, eaves - 26.0, 7.0, 26.0)
  polygon(pen, roof_color, [
    Point { x: left - 2.0, y: eaves },
    Point { x: left + pitch, y: eaves - 19.0 },
    Point { x: right - pitch, y: eaves - 19.0 },
    Point { x: right + 2.0, y: eaves },
  ])

  box(pen, wall_colors[rng.below(wall_colors.size)], left, eaves, right - left, street - eaves)
  door = rng.below(bays)
  for bay in 0..bays {
    for floor in 0..floors {
      at = Point { x: left + 11.0 + 20.0 * F64(bay), y: street - 8.0 - 23.0 * F64(floor) }
      if floor == 0 and bay == door {
        shape(pen, roof_color, at, "M-1 8V-9a6 6 0 0 1 12 0V8z")
      } else {
        light = if rng.chance(0.4) { "#f6c873" } else { "#25243a" }
        shape(pen, light, at, "M0 0v-6h4.5v6zm5.5 0v-6H10v6zM0-7v-6h4.5v6zm5.5 0v-6H10v6z")
      }
    }
  }
}

fn draw_lamp(pen: Pen, foot: Point) {
  glow(pen, "255 205 120", 0.5, foot + Point { y: -40.0 }, 42.0)
  shape(pen, "#15141f", foot, "M-3 0-1-8V-36H1V-8L3 0zM-6-45 0-50 6-45z")
  shape(pen, "#ffe6a6", foot, "M-3-36-5-45H5L3-36z")
}

fn draw_stroller(pen: Pen, edit rng: Rng) {
  gentleman =
    "M-4 0-2-9h-2l1-10h2a3 3 0 0 1-1-4h-2v-1h2v-5h4v5h2v1H2a3 3 0 0 1-1 4h2L4-9H2L4 0H2L0-8-2 0z"
  lady = "M-7 0Q-6-10-2-13l-1-5h2a3 3 0 0 1-1-4h-3l5-3 5 3H2a3 3 0 0 1-1 4h2l-1 5Q6-10 7 0z"
  foot = Point { x: rng.float() * width, y: street }
  shape(pen, "#15141f", foot, if rng.chance(0.5) { gentleman } else { lady })
}
