// Gran's toffee tin, which has all that the player has found.
import browser
import icons { Icon }
import widgets/dialog
import ./controls
import ./game
import ./graphics
import ./keepsakes { Drawing }
import ./paint/lens { Lens, frame_only }
import ./prints { Print }
import ./rules/water { meters }
import ./rules/world { PictureId, picture_count }
import ./transitions
import ./village/story { occasions }

const view_width = 600

var is_open = false

pub fn open() {
  controls.release_all()
  @is_open = true
}

fn travel(id: PictureId) {
  @is_open = false
  transitions.travel(id)
}

pub view Tin() {
  if not @is_open { return }

  <dialog.Dialog class="tin light" aria-label="What’s in the tin" on.close={@is_open = false}>
    <header>
      <h2>"The tin"</h2>
      <p>"{game.progress.dug_count()} of {picture_count} keepsakes"</p>
      <button class="icon" aria-label="Close the tin" on.click={@is_open = false}>
        <Icon name={icons.x}/>
      </button>
    </header>
    <ol tabindex="0" autofocus aria-label="The twelve pictures">
      for id in 0..picture_count { <Entry id={id}/> }
    </ol>
  </dialog.Dialog>
}

view Entry(id: PictureId) {
  occasion = occasions[id]
  standing = game.progress.standing(game.world, id)

  <li class={standing.name}>
    <h3>"{occasion.title}, {occasion.year}"</h3>
    if standing == :found {
      <div class="pair" role="img" aria-label="The print, beside the same view in the ruins">
        <Print id={id} width={view_width}/>
        <Today id={id}/>
      </div>
      <p class="recalled">"“{occasion.memory}”"</p>
      if game.progress.has_dug(id) {
        <div class="kept">
          <Drawing id={id}/>
          <p><b>"The {occasion.keepsake.label}"</b>" “{occasion.keepsake.line}”"</p>
        </div>
      } else {
        <p class="buried">"Still in the silt"</p>
      }
    } else {
      <p>{standing.label}</p>
    }
    if game.progress.trip_to(game.world, id) is some(trip) {
      <button class="primary" aria-label="{trip.label}: {occasion.title}" on.click={travel(id)}>
        {trip.label}
      </button>
    }
  </li>
}

// It's painted again once the water has settled.
view Today(id: PictureId) {
  <canvas
    class="today"
    key="{game.village_number} {game.is_draining} {graphics.resets}"
    width={view_width}
    height={view_width * 2 / 3}
    on.mount={await paint_today(element, id)}
  ></canvas>
}

fn paint_today(canvas: HTMLCanvasElement, id: PictureId) {
  // Painting one in each frame keeps the page responsive.
  for _ in 0..id { _ = await Window.next_frame() }
  pen = canvas.get_context("2d") else return
  scale = F64(view_width) / frame_only.width
  pen.scale(scale, scale)
  lens = Lens(game.world.pictures[id].viewpoint, frame_only)
  game.present_scene.paint(pen, lens, meters(game.progress.level()))
}
