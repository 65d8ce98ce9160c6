// How a keepsake is shown: glinting in its memory, and large when it comes up.
import vectors { vec3 }
import widgets/dialog
import ./digging
import ./game
import ./geometry { Point }
import ./paint/lens { Lens }
import ./paint/trinkets { shapes_of }
import ./rules/world { PictureId }
import ./stage
import ./village/feature { is_walled_off }
import ./village/story { occasions }
import ./village/valley { on_ground }

view Shapes(id: PictureId) {
  for i, shape in shapes_of(occasions[id].keepsake) key i {
    match shape {
      :patch(stuff, path) => <path d={path} fill={stuff.color}/>
      :line(stuff, width, path) => {
        <path class="stroked" d={path} stroke={stuff.color} stroke-width={width}/>
      }
    }
  }
}

pub view Drawing(id: PictureId) {
  <svg class="keepsake" viewBox="0 0 100 100" aria-hidden="true"><Shapes id={id}/></svg>
}

pub view Unearthed(id: PictureId) {
  keepsake = occasions[id].keepsake

  <dialog.Dialog
    class="unearthed light"
    aria-label="A keepsake"
    on.close={digging.put_in_the_tin()}
  >
    <Drawing id={id}/>
    <div>
      <h2>"The {keepsake.label}"</h2>
      <p id="keepsake-line">"“{keepsake.line}”"</p>
      <button
        class="primary"
        autofocus
        aria-describedby="keepsake-line"
        on.click={digging.put_in_the_tin()}
      >
        "Put it in the tin"
      </button>
    </div>
  </dialog.Dialog>
}

// This lies over the canvas, so that it can twinkle without a repaint, and no print can show it.
// It's drawn in centimeters from the ground. The eye is level, and can't see the ground at the
// player's feet, so the sparks rise above it.
pub view Glint(id: PictureId) {
  lens = Lens(game.pose, stage.layout)
  foot = on_ground(game.world.keepsakes[id])

  if lens.depth(foot) < 0.3 or not lens.may_show(foot, 0.3) { return }

  (place, centimeter) = (lens.project(foot), lens.focal / lens.depth(foot) / 100.0)
  sparks = [45.0, 85.0, 125.0].filter(height => is_in_view(foot, height))

  if sparks.is_empty() { return }

  <svg class="glint" role="img" aria-label="Something glints">
    <g transform="translate({place.x} {place.y})">
      if is_in_view(foot, 15.0) {
        <g transform="scale({centimeter * 0.45}) translate(-50 -90)"><Shapes id={id}/></g>
      }
      for i, height in sparks key i {
        // A far spark is still large enough to see.
        scale = max(1.5, 1.8 * centimeter) * (1.0 - height / 200.0)

        <g transform="translate(0 {-height * centimeter}) scale({scale})">
          <circle class="halo" r="9"/>
          <path class="spark" d="M0 -10Q1 -1 10 0Q1 1 0 10Q-1 1 -10 0Q-1 -1 0 -10Z"/>
        </g>
      }
    </g>
  </svg>
}

fn is_in_view(foot: Point, centimeters_up: F64) -> Bool {
  not is_walled_off(
    foot + vec3(0.0, 0.0, centimeters_up / 100.0),
    game.pose.eye(),
    game.world.whole,
  )
}
