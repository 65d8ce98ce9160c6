// Walking the village as it was, up to Gran's own door.
import ./controls
import ./current
import ./game
import ./memory { Words }
import ./narration { News }
import ./rules/door { doorstep }
import ./transitions
import ./village/story { last_word }

pub var is_open = false

pub live at_her_door = doorstep(game.progress, game.world.whole.front_door(), game.pose.spot)
live is_key_offered = game.phase == :at_home and @at_her_door == :ready and not @is_open

fn use_key() {
  if not @is_key_offered { return }
  current.change((edit visit) => visit.look_in(game.world.whole))
  controls.release_all()
  @is_open = true
}

pub fn shut() { @is_open = false }

pub view AtHome() {
  <section class="memory at-home" aria-label="The village as it was">
    if @is_open {
      <Words role="status" title="The door opens" words={last_word}/>
    }
    <div class="actions">
      if @is_key_offered {
        <button class="primary" autofocus on.click={use_key()}>"Use her key"</button>
      }
      <button class.primary={not @is_key_offered} on.click={transitions.return_to_the_ruins()}>
        "Back to the ruins"
      </button>
    </div>
  </section>
  if not @is_open { <News/> }
}
