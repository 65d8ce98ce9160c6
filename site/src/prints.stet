// The twelve prints. Each is painted once, and copied wherever it's shown.
import browser
import ./game
import ./graphics
import ./paint/sepia { make_print }
import ./rules/world { PictureId }

var developed: List<HTMLCanvasElement> = []
var developed_for: u32? = none

// Making one in each frame keeps the page responsive.
task develop_all {
  restart on game.village_number

  @developed = []
  @developed_for = game.village_number
  for id, viewpoint in game.world.pictures.map(picture => picture.viewpoint) {
    _ = await Window.next_frame()
    @developed.push(make_print(game.past_scene, viewpoint, id))
  }
}

fn copy_to(canvas: HTMLCanvasElement, id: PictureId) {
  await until @developed_for == game.village_number and id < @developed.size
  pen = canvas.get_context("2d") else return
  pen.image_smoothing_quality = :high
  pen.draw_image(@developed[id], 0, 0, canvas.width, canvas.height)
}

pub view Print(id: PictureId, width: Int) {
  <canvas
    class="print"
    key="{game.village_number} {id} {graphics.resets}"
    width={width}
    height={width * 2 / 3}
    aria-hidden="true"
    on.mount={await copy_to(element, id)}
  ></canvas>
}
