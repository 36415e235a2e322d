// The canvas, and the loop that paints it.
import browser
import ./game
import ./picture/backdrop
import ./picture/gates
import ./picture/layout { Point }
import ./picture/motion { Motion }
import ./picture/scene

pub view Cutaway() {
  <canvas
    key={game.district_index}
    role="img"
    aria-label="A cutaway of the sewer under {game.district.name}"
    on.pointerdown={pick_gate(event)}
    on.mount={await animate(element)}
  ></canvas>
}

// A press on a cistern, or near enough for a finger, chooses its entrance.
fn pick_gate(event: PointerEvent) {
  point = Point { x: event.x, y: event.y } * (layout.width / event.width)
  if gates.near(game.district, point) is some(entrance) { game.choose_entrance(entrance) }
}

fn animate(canvas: HTMLCanvasElement) {
  pen = canvas.get_context("2d") else return
  scenery = backdrop.paint(game.district)
  var motion = Motion(game.job, game.plan)
  var last_frame = await Window.next_frame()
  loop {
    fit_to_screen(canvas)
    scale = F64(canvas.width) / layout.width
    pen.set_transform(scale, 0, 0, scale, 0, 0)
    pen.draw_image(scenery, 0, 0, layout.width, layout.height)
    scene.draw(pen, game.job, game.plan, motion, game.part_tick, 14.0)

    now = await Window.next_frame()
    motion.advance(game.job, game.plan, min(now - last_frame, 250.0) / 1000.0)
    last_frame = now
  }
}

fn fit_to_screen(canvas: HTMLCanvasElement) {
  pixels = (F64(canvas.client_width) * min(window.device_pixel_ratio, 2.0)).to_int_clamped(1, 4000)
  if canvas.width == pixels { return }
  canvas.width = pixels
  canvas.height = (F64(pixels) * layout.height / layout.width).ceil()
}
