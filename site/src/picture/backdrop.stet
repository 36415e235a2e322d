// The parts of a district's picture that never move. They're kept on a canvas of their own.
import browser
import random
import ../rules/job { District }
import ./ground
import ./layout
import ./rooms
import ./town

// Pixels to the inch.
const sharpness = 2.5

pub fn paint(district: District) -> HTMLCanvasElement {
  canvas = document.create_element("canvas")
  canvas.width = layout.width * sharpness
  canvas.height = layout.height * sharpness
  draw(canvas, district)

  // When the browser's graphics restart, every canvas comes back blank.
  canvas.on_contextrestored(_ => draw(canvas, district))
  canvas
}

fn draw(canvas: HTMLCanvasElement, district: District) {
  pen = canvas.get_context("2d") else return
  pen.set_transform(sharpness, 0, 0, sharpness, 0, 0)

  // Any number that differs between districts gives each a street of its own.
  var rng = random.new(district.silt.total)
  town.draw(pen, edit rng)
  ground.draw(pen, edit rng, district)
  rooms.furnish(pen, district.sewer)
}
