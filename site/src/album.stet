// The strip of pictures.
import icons { Icon }
import ./game
import ./hand
import ./prints { Print }
import ./rules/progress { Standing }
import ./rules/world { PictureId, picture_count }
import ./village/story { occasions }

pub view Album() {
  task show_chosen {
    restart on hand.chosen

    Window.scroll_into_view("picture-{hand.chosen}")
  }

  <div class="album" role="group" aria-label="Pictures">
    for id in 0..picture_count {
      <Thumbnail id={id} standing={game.progress.standing(game.world, id)}/>
    }
  </div>
}

view Thumbnail(id: PictureId, standing: Standing) {
  <button
    id="picture-{id}"
    class="thumbnail {standing.name}"
    aria-label="{occasions[id].title}, {standing.label}"
    aria-pressed={hand.chosen == id}
    on.click={hand.choose(id)}
  >
    <Print id={id} width={180}/>
    match standing {
      :found => <Icon name={icons.check}/>
      :drowned => <Icon name={icons.droplet}/>
      :waiting => {}
    }
  </button>
}
