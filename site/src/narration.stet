// What the page says about what's happening.
import ./digging
import ./door
import ./game
import ./gran
import ./hand
import ./rules/camera { frame_height }
import ./stage
import ./transitions
import ./village/story { occasions }
import ./village/valley { street_names }

pub live is_busy =
  digging.dig.running or gran.remark is not none or gran.is_leading or hand.is_raised

live news = if digging.dig.running {
  "Digging…"
} else if gran.remark is some(remark) {
  "Gran: “{remark.words}”"
} else if gran.is_leading {
  "Gran: “{gran.the_way()}”"
} else if game.is_in_memory {
  about_the_glint()
} else if game.phase == :at_home {
  about_her_door()
} else if hand.is_raised {
  alignment()
} else if game.is_draining {
  "The water is falling. {street_names[game.progress.lowest_earned()]} is coming back."
} else {
  directions()
}

fn about_the_glint() -> Text {
  if game.progress.has_dug(hand.chosen) { return "You have this memory’s keepsake in the tin." }
  "Something glints nearby. Remember where, and dig there in the ruins."
}

fn about_her_door() -> Text {
  match door.at_her_door {
    :away => "Her house is on Waterside, with the pram outside."
    :locked(1) => "Her key won’t turn yet: one keepsake is missing."
    :locked(missing) => "Her key won’t turn yet: {missing} keepsakes are missing."
    :ready => "This is her door, and you have all twelve keepsakes."
  }
}

// After walking on from a memory, the player can dig or look for another picture.
pub fn reminder() -> Text? {
  if game.phase != :searching or @is_busy { return none }
  id = try game.progress.next_keepsake(try transitions.last_memory)
  buried = "The {occasions[id].keepsake.label} is still buried."
  if hand.standing != :waiting { return buried }
  "{buried} Next is “{occasions[hand.chosen].title}”."
}

fn alignment() -> Text {
  if not hand.is_close {
    return "Nothing lines up from here. Look for the ringed corners."
  }

  marks = hand.picture.marks
  count = marks.count(mark => mark.lines_up(game.pose))
  if count == marks.size { return "Hold still…" }
  "Step and turn until each dot is in its ring: {count} of {marks.size}."
}

fn directions() -> Text {
  street = hand.picture.street
  name = street_names[street]
  match hand.standing {
    :drowned => "{name} is still under water. Find another picture first."
    :found => "You’ve found this one. Line it up again to go back."
    :waiting if street > game.street => "Follow the lane down to {name}."
    :waiting if street < game.street => "Follow the lane back up to {name}."
    :waiting => "It was taken in this street. Find the ruin, and hold the picture up."
  }
}

pub view News() {
  below_frame = stage.layout.top + F64(frame_height) * stage.layout.scale

  <p class="guide" role="status" style.--below-frame="{below_frame}px">
    if reminder() is some(words) { <span class="reminder">"{words} "</span> }
    {@news}
  </p>
}
