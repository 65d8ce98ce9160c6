// Walking the village as it was, up to Gran's own door.
import ./game
import ./memory { Words }
import ./narration { News }
import ./transitions
import ./village/story { last_word }

pub view AtHome() {
  <section class="memory at-home" aria-label="The village as it was">
    if game.is_door_open {
      <Words role="status" title="The door opens" words={last_word}/>
    }
    <div class="actions">
      if game.is_key_offered {
        <button class="primary" autofocus on.click={game.use_key()}>"Use her key"</button>
      }
      <button class.primary={not game.is_key_offered} on.click={transitions.return_to_the_ruins()}>
        "Back to the ruins"
      </button>
    </div>
  </section>
  if not game.is_door_open { <News/> }
}
