// The strip of pictures, and the one that's in the player's hand.
import icons { Icon }
import ./game
import ./prints { Print }
import ./rules/progress { Standing }
import ./rules/world { PictureId, picture_count }
import ./village/story { occasions }

pub view Album() {
  task show_chosen {
    restart on game.chosen

    Window.scroll_into_view("picture-{game.chosen}")
  }

  <div class="album" role="group" aria-label="Pictures">
    for id in 0..picture_count {
      <Thumbnail id={id} standing={game.progress.standing(game.world, id)}/>
    }
  </div>
}

view Thumbnail(id: PictureId, standing: Standing) {
  <button
    id="picture-{id}"
    class="thumbnail {standing.name}"
    aria-label="{occasions[id].title}, {standing.label}"
    aria-pressed={game.chosen == id}
    on.click={game.choose(id)}
  >
    <Print id={id} width={180}/>
    match standing {
      :found => <Icon name={icons.check}/>
      :drowned => <Icon name={icons.droplet}/>
      :waiting => {}
    }
  </button>
}

pub view Hand() {
  occasion = occasions[game.chosen]

  <section class="hand" aria-label="The picture in your hand">
    <figure>
      <Print id={game.chosen} width={540}/>
      <figcaption>
        <h2>"{occasion.title}, {occasion.year}"</h2>
        <p>{occasion.note}</p>
      </figcaption>
    </figure>
    <div class="actions">
      <button class="primary" disabled={game.standing == :drowned} on.click={game.raise_or_lower()}>
        if game.is_raised { "Lower it" } else { "Hold it up" }
      </button>
      <AskGran/>
    </div>
  </section>
}

pub view AskGran() {
  <button
    aria-pressed={game.wants_advice}
    disabled={game.standing == :drowned}
    on.click={game.ask_gran()}
  >
    "Ask Gran"
  </button>
}
