// Gran, who leads the player when she's asked, and remarks on a dig.
import ./game
import ./hand
import ./rules/advice { advise, is_underfoot, point_the_way, route_to_keepsake, route_to_viewpoint }

const remark_time = 5s
const no_way = "I can’t see a way from here, love. Get back to the road."

pub table Remark | words: Str {
  close          | "Close, love."
  silt           | "Only silt."
  not_here       | "Not here, love. Dig for it in the ruins."
}

pub var remark: Remark? = none
pub var is_leading = false

// A route is slow to find, so these follow just the numbers that it needs, and not all of progress.
live lowest_earned = game.progress.lowest_earned()
live level = game.progress.level()
live to_the_viewpoint = route_to_viewpoint(game.world, hand.chosen, @lowest_earned)
live to_the_keepsake = route_to_keepsake(game.world, hand.chosen, @level)

pub action say(words: Remark) {
  restart if running

  @remark = words
  await sleep(remark_time)
  end_remark()
}

pub fn end_remark() { @remark = none }

pub fn ask() {
  @is_leading = not @is_leading and hand.standing != :drowned
  end_remark()
}

pub fn stop_leading() { @is_leading = false }

// What she says while she's leading.
pub fn the_way() -> Text {
  if game.is_in_memory { way_to_the_keepsake() } else { way_to_the_viewpoint() }
}

fn way_to_the_viewpoint() -> Text {
  if hand.picture.is_matched(game.pose) {
    return "That’s the very spot. Hold it up, and keep still."
  }

  advise(game.pose, hand.picture.viewpoint, @to_the_viewpoint)?.words() else no_way
}

fn way_to_the_keepsake() -> Text {
  if is_underfoot(game.world.keepsakes[hand.chosen], game.pose) {
    return "It’s at your feet. Remember the stones."
  }

  point_the_way(game.pose, @to_the_keepsake)?.words() else no_way
}

pub view AskGran() {
  <button aria-pressed={@is_leading} disabled={hand.standing == :drowned} on.click={ask()}>
    "Ask Gran"
  </button>
}
