// What the page says about what's happening.
import ./game
import ./rules/advice { advise, is_underfoot, point_the_way, route_to_keepsake, route_to_viewpoint }
import ./rules/camera { frame_height }
import ./stage
import ./transitions
import ./village/story { occasions }
import ./village/valley { street_names }

pub live is_busy =
  game.dig.running or game.remark is not none or game.wants_advice or game.is_raised

live news = if game.dig.running {
  "Digging…"
} else if game.remark is some(remark) {
  "Gran: “{remark.words}”"
} else if game.wants_advice {
  "Gran: “{gran_says()}”"
} else if game.is_in_memory {
  about_the_glint()
} else if game.phase == :at_home {
  about_her_door()
} else if game.is_raised {
  alignment()
} else if game.is_draining {
  "The water is falling. {street_names[game.progress.lowest_earned()]} is coming back."
} else {
  directions()
}

// A route is slow to find, so these follow just the numbers that it needs, and not all of progress.
live lowest_earned = game.progress.lowest_earned()
live level = game.progress.level()
live to_the_spot = route_to_viewpoint(game.world, game.chosen, @lowest_earned)
live to_the_keepsake = route_to_keepsake(game.world, game.chosen, @level)

const no_way = "I can’t see a way from here, love. Get back to the road."

fn gran_says() -> Text {
  if game.is_in_memory { return way_to_the_keepsake() }
  if game.picture.is_matched(game.pose) {
    return "That’s the very spot. Hold it up, and keep still."
  }

  advise(game.pose, game.picture.viewpoint, @to_the_spot)?.words() else no_way
}

fn about_the_glint() -> Text {
  if game.progress.has_dug(game.chosen) { return "You have this memory’s keepsake in the tin." }
  "Something glints nearby. Remember where, and dig there in the ruins."
}

fn about_her_door() -> Text {
  match game.at_her_door {
    :away => "Her house is on Waterside, with the pram outside."
    :locked(1) => "Her key won’t turn yet: one keepsake is missing."
    :locked(missing) => "Her key won’t turn yet: {missing} keepsakes are missing."
    :ready => "This is her door, and you have all twelve keepsakes."
  }
}

// After walking on from a memory, the player can dig or look for another picture.
pub fn reminder() -> Text? {
  if game.phase != :searching or @is_busy { return none }
  id = try game.progress.next_keepsake(try transitions.last_memory)
  buried = "The {occasions[id].keepsake.label} is still buried."
  if game.standing != :waiting { return buried }
  "{buried} Next is “{occasions[game.chosen].title}”."
}

fn way_to_the_keepsake() -> Text {
  spot = game.world.keepsakes[game.chosen]
  if is_underfoot(spot, game.pose) { return "It’s at your feet. Remember the stones." }
  point_the_way(game.pose, @to_the_keepsake)?.words() else no_way
}

fn alignment() -> Text {
  if not game.is_close {
    return "Nothing lines up from here. Look for the ringed corners."
  }

  marks = game.picture.marks
  count = marks.count(mark => mark.lines_up(game.pose))
  if count == marks.size { return "Hold still…" }
  "Step and turn until each dot is in its ring: {count} of {marks.size}."
}

fn directions() -> Text {
  street = game.picture.street
  name = street_names[street]
  match game.standing {
    :drowned => "{name} is still under water. Find another picture first."
    :found => "You’ve found this one. Line it up again to go back."
    :waiting if street > game.street => "Follow the lane down to {name}."
    :waiting if street < game.street => "Follow the lane back up to {name}."
    :waiting => "It was taken in this street. Find the ruin, and hold the picture up."
  }
}

pub view News() {
  below_frame = stage.layout.top + F64(frame_height) * stage.layout.scale

  <p class="guide" role="status" style.--below-frame="{below_frame}px">
    if reminder() is some(words) { <span class="reminder">"{words} "</span> }
    {@news}
  </p>
}
