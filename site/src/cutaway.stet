// The canvas, the loop that paints it, and its camera's switch.
import browser
import ./game
import ./picture/backdrop
import ./picture/camera { Camera }
import ./picture/gates
import ./picture/layout { Point }
import ./picture/motion { Motion }
import ./picture/scene
import ./slots

var camera = Camera {}

pub view Cutaway() {
  <canvas
    key={game.district_index}
    role="img"
    aria-label="A cutaway of the sewer under {game.district.name}"
    on.pointerup={if event.button == 0 { pick_gate(event) }}
    on.mount={await animate(element)}
  ></canvas>
}

pub view FollowSwitch() {
  fn switch(is_on: Bool) {
    slots.following.change(it => it = is_on)
    game.finish_move()
  }

  <label>
    <input
      type="checkbox"
      role="switch"
      checked={slots.following.value}
      on.change={switch(checked)}
    />
    "Follow the ball"
  </label>
}

// A press on a cistern, or near enough for a finger, chooses its entrance. It counts when it's let
// go, since a touch that turns into a scroll never is.
fn pick_gate(event: PointerEvent) {
  point = @camera.point_at(event.x, event.y, event.width)
  if gates.near(game.district, point) is some(entrance) { game.choose_entrance(entrance) }
}

fn animate(canvas: HTMLCanvasElement) {
  scenery = backdrop.paint(game.district)
  var motion = Motion(game.job, game.plan)
  var last_frame: F64? = none
  @camera = Camera {}
  loop {
    paint(canvas, scenery, motion)
    now = await Window.next_frame()
    seconds = min(now - (last_frame else now), game.longest_frame) / 1000.0
    last_frame = now
    motion.advance(game.job, game.plan, seconds)
    @camera.approach(wanted_view(motion.ball, canvas.client_width), seconds)
  }
}

// The camera rides along a little ahead of the ball, and pulls back to show where the silt went.
fn wanted_view(ball: Point, screen_width: Int) -> Camera {
  flush = game.job.running() else return Camera {}
  if flush.ending is not none or not slots.following.value { return Camera {} }
  Camera {
    center: ball + Point { x: 90.0, y: 10.0 },
    zoom: if screen_width < 600 { 3.0 } else { 2.0 },
  }
}

fn paint(canvas: HTMLCanvasElement, scenery: HTMLCanvasElement, motion: Motion) {
  pen = canvas.get_context("2d") else return
  fit_to_screen(canvas)
  scale = F64(canvas.width) / layout.width * @camera.zoom
  corner = @camera.corner() * scale
  pen.set_transform(scale, 0, 0, scale, -corner.x, -corner.y)
  pen.draw_image(scenery, 0, 0, layout.width, layout.height)

  // The signs stay about the same size on the screen, as far as there's room for them.
  pixels_per_inch = F64(max(canvas.client_width, 1)) / layout.width * @camera.zoom
  letter_size = min(12.5 / pixels_per_inch, 25.0)
  scene.draw(pen, game.job, game.plan, game.tried, motion, game.part_tick, letter_size)
}

fn fit_to_screen(canvas: HTMLCanvasElement) {
  pixels = (F64(canvas.client_width) * min(window.device_pixel_ratio, 2.0)).to_int_clamped(1, 4000)
  height = (F64(pixels) * layout.height / layout.width).ceil().to_int_clamped()
  if (canvas.width, canvas.height) == (pixels, height) { return }
  canvas.width = pixels
  canvas.height = height
}
