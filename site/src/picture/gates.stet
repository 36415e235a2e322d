// The cistern that stands over each entrance, with the gate that holds its water back.
import browser
import ../rules/job { District }
import ../rules/sewer { Junction }
import ./layout { Area, Point, shaft_foot, street }
import ./pen { Pen, box, cover, disc, glow, line, shape }

// `level` runs from 0 for an empty cistern to 1 for a full one.
pub data Gate { letter: Text, is_chosen: Bool, level: F64, is_open: Bool }

fn cistern_at(junction: Junction) -> Area {
  Area { left: shaft_foot(junction).x - 27.0, top: street - 112.0, width: 54.0, height: 84.0 }
}

// The entrance whose cistern is at a point, or close by.
pub fn near(district: District, point: Point) -> Int? {
  if point.y > street + 20.0 { return none }
  district.entrances.first_where(entrance => {
    (cistern_at(district.sewer.junctions[entrance]).middle() - point.x).abs() < 40.0
  })
}

pub fn draw(pen: Pen, junction: Junction, gate: Gate) {
  tank = cistern_at(junction)
  foot = Point { x: tank.middle(), y: street }
  trim = if gate.is_chosen { "#e9b95c" } else { "#8d8794" }
  if gate.is_chosen {
    glow(pen, "255 214 140", 0.28, foot - Point { y: 70.0 }, 95.0)
  }

  shape(pen, "#1b1a24", foot, "M-33 0-27-28H27L33 0h-6l-4-22h-9V0h-28v-22h-9L-27 0z")
  cover(pen, trim, tank, margin: 3.0)
  cover(pen, "#16222b", tank)
  depth = tank.height * gate.level
  box(pen, "#3fa9c9", tank.left, tank.bottom() - depth, tank.width, depth)
  box(pen, "#bdeefa", tank.left, tank.bottom() - depth, tank.width, min(depth, 2.0))
  scale = [
    Point { x: tank.left + 4.0, y: tank.bottom() },
    Point { x: tank.left + 4.0, y: tank.top },
  ]
  line(pen, "rgb(255 255 255 / 0.5)", 8.0, scale, dashes: [1.0, tank.height / 10.0 - 1.0])

  // The gate is a plate across the downpipe, which slides aside.
  box(
    pen,
    if gate.level > 0.0 { "#3fa9c9" } else { "#16222b" },
    foot.x - 7.0,
    tank.bottom(),
    14.0,
    16.0,
  )
  slide = if gate.is_open { 21.0 } else { 0.0 }
  shape(pen, trim, foot + Point { x: slide, y: -12.0 }, "M-13 0h26v1h7v-5h3v13h-3V4h-7v1h-26z")
  draw_letter(pen, gate.letter, trim, Point { x: foot.x, y: tank.top - 19.0 })
}

fn draw_letter(pen: Pen, letter: Str, color: Str, center: Point) {
  disc(pen, color, center, 18.0)
  pen.font = "700 24px Georgia, serif"
  pen.text_align = :center
  pen.text_baseline = :middle
  pen.fill_style = "#1b1a24"
  pen.fill_text(letter, center.x, center.y + 1.0)
}
