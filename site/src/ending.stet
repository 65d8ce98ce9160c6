// The panel that follows the last picture.
import ./game
import ./leaving { AnotherVillage }
import ./narration { reminder }
import ./transitions

// On a phone the ending fills the view, and there may still be keepsakes to look for.
var put_aside_in: u32? = none

pub view Ending() {
  is_put_aside = @put_aside_in == game.village_number

  <section class="ending" class.aside={is_put_aside} aria-label="The end">
    if not is_put_aside {
      <h2>"Netherfold has come back"</h2>
      <p>
        "That was the last picture, and the river runs under the bridge again. With all twelve "
        "keepsakes, her key opens her door on Waterside, in the village as it was."
      </p>
    }
    if reminder() is some(words) { <p class="reminder">{words}</p> }
    <div class="actions">
      if is_put_aside {
        <button on.click={@put_aside_in = none}>"The ending"</button>
      } else {
        <button class="primary" on.click={transitions.go_home()}>"Walk it as it was"</button>
        <AnotherVillage/>
        <button on.click={@put_aside_in = game.village_number}>"Put aside"</button>
      }
    </div>
  </section>
}
