// The view of the valley, which fills the window.
import browser
import vectors { vec2 }
import extra/gestures
import ./game
import ./paint/lens { Layout, Lens }
import ./rules/camera { Pose }
import ./rules/water { meters }

// A large, dense screen is painted at less than its full sharpness, to keep walking smooth.
const most_pixels = 3_000_000.0

pub var layout = window_layout()

fn window_layout() -> Layout {
  (width, height) = Window.size()
  Layout.of_window(F64(max(width, 1)), F64(max(height, 1)))
}

task follow_window {
  loop {
    await Window.wait_for(["resize"])
    @layout = window_layout()
  }
}

// All that a painting depends on. The canvas is left alone until some of it changes.
data Shot { pose: Pose, layout: Layout, level: Int }

fn keep_painted(canvas: HTMLCanvasElement) {
  var painted: Shot? = none
  loop {
    shot = Shot { pose: game.pose, layout: @layout, level: game.progress.level() }
    if painted != shot { paint(canvas, shot) }
    painted = shot
    _ = await Window.next_frame()
  }
}

fn paint(canvas: HTMLCanvasElement, shot: Shot) {
  pen = canvas.get_context("2d") else return
  Layout { width, height, .. } = shot.layout
  sharpness = min(window.device_pixel_ratio, (most_pixels / (width * height)).sqrt())
  (columns, rows) = (pixels(width * sharpness), pixels(height * sharpness))
  if canvas.width != columns or canvas.height != rows {
    canvas.width = columns
    canvas.height = rows
  }

  pen.set_transform(sharpness, 0, 0, sharpness, 0, 0)
  game.present_scene.paint(pen, Lens(shot.pose, shot.layout), meters(shot.level))
}

fn pixels(length: F64) -> Int { length.to_int_clamped(1, 16_000) }

pub view Stage() {
  var pointers = gestures.Pointers()
  live lens = Lens(game.pose, @layout)

  <div
    class="stage"
    on.pointerdown={if event.button == 0 { @pointers.press(event) }}
    on.pointermove={if @pointers.move(event) is some(motion) { game.turn(motion.dx / @lens.focal) }}
    on.pointerup={
      if @pointers.lift(event) and @lens.ground_under(vec2(event.x, event.y)) is some(spot) {
        game.walk_to(spot)
      }
    }
    on.pointercancel={@pointers.cancel(event)}
  >
    <canvas
      id="present"
      role="img"
      aria-label="The ruins"
      on.mount={await keep_painted(element)}
    ></canvas>
  </div>
}
