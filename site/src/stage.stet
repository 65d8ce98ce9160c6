// The view of the valley, which fills the window.
import browser
import vectors { vec2 }
import extra/gestures
import ./digging
import ./door
import ./game
import ./graphics
import ./paint/color { Era }
import ./paint/lens { Layout, Lens }
import ./paint/mist { Mist }
import ./paint/scene { Touches }
import ./rules/camera { Pose }
import ./rules/water { meters, river_level }

// A large, dense screen is painted less sharply while the view moves, to keep walking smooth.
const pixels_while_moving = 1_600_000.0
const pixels_at_rest = 8_500_000.0
const frames_to_settle = 20

pub var layout = window_layout()

fn window_layout() -> Layout {
  (width, height) = Window.size()
  Layout.of_window(F64(max(width, 1)), F64(max(height, 1)))
}

task follow_window {
  loop {
    await Window.wait_for(["resize"])
    @layout = window_layout()
  }
}

// All that a painting depends on. The canvas is left alone until some of it changes.
data Shot {
  village: u32,
  era: Era,
  pose: Pose,
  layout: Layout,
  pixel_ratio: F64,
  level: Int,
  touches: Touches,
  resets: Int,
}

fn touches_in(era: Era) -> Touches {
  if era == :present { return Touches { holes: digging.holes } }
  level = game.progress.level()
  mist = game.mist_center.map(viewpoint => Mist { viewpoint, level })
  Touches { mist, is_door_open: door.is_open }
}

fn keep_painted(canvas: HTMLCanvasElement, era: Era) {
  var painted: Shot? = none, frames_still = 0
  loop {
    level = if era == :past { river_level } else { game.progress.level() }
    (village, pixel_ratio) = (game.village_number, window.device_pixel_ratio)
    touches = touches_in(era)
    shot = Shot {
      village,
      era,
      pose: game.pose,
      layout: @layout,
      pixel_ratio,
      level,
      touches,
      resets: graphics.resets,
    }

    is_covered = era == :present and game.past_share == 1.0
    frames_still += 1
    if painted != shot and not is_covered {
      paint(canvas, shot, pixels_while_moving)
      (painted, frames_still) = (shot, 0)
    } else if frames_still == frames_to_settle {
      paint(canvas, shot, pixels_at_rest)
    }

    _ = await Window.next_frame()
  }
}

fn paint(canvas: HTMLCanvasElement, shot: Shot, most_pixels: F64) {
  pen = canvas.get_context("2d") else return
  Layout { width, height, .. } = shot.layout
  sharpness = min(shot.pixel_ratio, (most_pixels / (width * height)).sqrt())
  (columns, rows) = (pixels(width * sharpness), pixels(height * sharpness))
  if canvas.width != columns or canvas.height != rows {
    canvas.width = columns
    canvas.height = rows
  }

  pen.set_transform(sharpness, 0, 0, sharpness, 0, 0)
  (lens, water) = (Lens(shot.pose, shot.layout), meters(shot.level))
  match shot.era {
    :past => game.past_scene.paint(pen, lens, water, touches: shot.touches)
    :present => game.present_scene.paint(pen, lens, water, touches: shot.touches)
  }
}

fn pixels(length: F64) -> Int { length.to_int_clamped(1, 16_000) }

pub view Stage() {
  var pointers = gestures.Pointers()
  live lens = Lens(game.pose, @layout)

  <div
    class="stage"
    on.pointerdown={if event.button == 0 { @pointers.press(event) }}
    on.pointermove={if @pointers.move(event) is some(motion) { game.turn(motion.dx / @lens.focal) }}
    on.pointerup={
      if @pointers.lift(event) and @lens.ground_under(vec2(event.x, event.y)) is some(spot) {
        game.walk_to(spot)
      }
    }
    on.pointercancel={@pointers.cancel(event)}
  >
    <canvas
      id="present"
      role="img"
      aria-label={
        if digging.holes.is_empty() {
          "The ruins"
        } else {
          "The ruins, with {digging.holes.size.with_noun("hole", "holes")}"
        }
      }
      on.mount={await keep_painted(element, :present)}
    ></canvas>
    if game.past_share > 0.0 {
      <canvas
        id="past"
        role="img"
        aria-label="The village as it was"
        style.--share={game.past_share}
        on.mount={await keep_painted(element, :past)}
      ></canvas>
    }
  </div>
}
