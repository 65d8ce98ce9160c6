// The picture that's in the player's hand.
import ./game
import ./gran { AskGran }
import ./prints { Print }
import ./rules/world { PictureId }
import ./village/story { occasions }

pub var chosen: PictureId = game.progress.next_picture(game.world) else 0
pub var is_raised = false

pub live picture = game.world.pictures[@chosen]
pub live standing = game.progress.standing(game.world, @chosen)
pub live is_close = @picture.is_close(game.pose)

pub fn choose(id: PictureId) {
  @chosen = id
  gran.end_remark()
  if @standing == :drowned {
    lower()
    gran.stop_leading()
  }
}

// Once all twelve are found, the player keeps the one that they have.
pub fn take_the_next() {
  @chosen = game.progress.next_picture(game.world) else @chosen
}

pub fn raise_or_lower() {
  @is_raised = not @is_raised and @standing != :drowned
  gran.end_remark()
}

pub fn lower() { @is_raised = false }

pub view Hand() {
  occasion = occasions[@chosen]

  <section class="hand" aria-label="The picture in your hand">
    <figure>
      <Print id={@chosen} width={540}/>
      <figcaption>
        <h2>"{occasion.title}, {occasion.year}"</h2>
        <p>{occasion.note}</p>
      </figcaption>
    </figure>
    <div class="actions">
      <button class="primary" disabled={@standing == :drowned} on.click={raise_or_lower()}>
        if @is_raised { "Lower it" } else { "Hold it up" }
      </button>
      <AskGran/>
    </div>
  </section>
}
