// What the page says about what's happening.
import ./album { AskGran }
import ./controls
import ./game
import ./leaving { Leavable, ask_to_leave }
import ./rules/advice { advise, is_underfoot, point_the_way, route_to_keepsake, route_to_viewpoint }
import ./rules/camera { frame_height }
import ./rules/route { Route }
import ./rules/water { level_below }
import ./stage
import ./village/story { occasions }
import ./village/valley { street_names }

live is_busy = game.dig.running or game.remark is not none or game.wants_advice or game.is_raised

live news = if game.dig.running {
  "Digging…"
} else if game.remark is some(remark) {
  "Gran: “{remark.words}”"
} else if game.wants_advice {
  "Gran: “{gran_says()}”"
} else if game.is_in_memory {
  about_the_glint()
} else if game.phase == :at_home {
  about_her_door()
} else if game.is_raised {
  alignment()
} else if game.is_draining {
  "The water is falling. {street_names[game.progress.lowest_earned()]} is coming back."
} else {
  directions()
}

// A route is slow to find, so these follow just the numbers that it needs, and not all of progress.
live lowest_earned = game.progress.lowest_earned()
live level = game.progress.level()
live to_the_spot = route_to_viewpoint(game.world, game.chosen, @lowest_earned)
live to_the_keepsake = route_to_keepsake(game.world, game.chosen, @level)

const no_way = "I can’t see a way from here, love. Get back to the road."

fn gran_says() -> Text {
  if game.is_in_memory { return way_to_the_keepsake() }
  if game.picture.is_matched(game.pose) {
    return "That’s the very spot. Hold it up, and keep still."
  }

  advise(game.pose, game.picture.viewpoint, @to_the_spot)?.words() else no_way
}

fn about_the_glint() -> Text {
  if game.progress.has_dug(game.chosen) { return "You have this memory’s keepsake in the tin." }
  "Something glints nearby. Remember where, and dig there in the ruins."
}

fn about_her_door() -> Text {
  match game.at_her_door {
    :away => "Her house is on Waterside, with the pram outside."
    :locked(1) => "Her key won’t turn yet: one keepsake is missing."
    :locked(missing) => "Her key won’t turn yet: {missing} keepsakes are missing."
    :ready => "This is her door, and you have all twelve keepsakes."
  }
}

// After walking on from a memory, the player can dig or look for another picture.
fn reminder() -> Text? {
  if game.phase != :searching or @is_busy { return none }
  id = try game.progress.next_keepsake(try game.recalled)
  buried = "The {occasions[id].keepsake.label} is still buried."
  if game.standing != :waiting { return buried }
  "{buried} Next is “{occasions[game.chosen].title}”."
}

fn way_to_the_keepsake() -> Text {
  spot = game.world.keepsakes[game.chosen]
  if is_underfoot(spot, game.pose) { return "It’s at your feet. Remember the stones." }
  point_the_way(game.pose, @to_the_keepsake)?.words() else no_way
}

fn alignment() -> Text {
  if not game.is_close {
    return "Nothing lines up from here. Look for the ringed corners."
  }

  marks = game.picture.marks
  count = marks.count(mark => mark.lines_up(game.pose))
  if count == marks.size { return "Hold still…" }
  "Step and turn until each dot is in its ring: {count} of {marks.size}."
}

fn directions() -> Text {
  street = game.picture.street
  name = street_names[street]
  match game.standing {
    :drowned => "{name} is still under water. Find another picture first."
    :found => "You’ve found this one. Line it up again to go back."
    :waiting if street > game.street => "Follow the lane down to {name}."
    :waiting if street < game.street => "Follow the lane back up to {name}."
    :waiting => "It was taken in this street. Find the ruin, and hold the picture up."
  }
}

pub view Guide() {
  if game.is_over and not @is_busy { <Ending/> } else { <News/> }
}

pub view News() {
  below_frame = stage.layout.top + F64(frame_height) * stage.layout.scale

  <p class="guide" role="status" style.--below-frame="{below_frame}px">
    if reminder() is some(words) { <span class="reminder">"{words} "</span> }
    {@news}
  </p>
}

// What Gran says in the past, which can be put aside to see what's behind it.
pub view Words(title: Str, words: Str, ...div) {
  var is_put_aside = false

  <div class="words" class.aside={@is_put_aside}>
    <div hidden={@is_put_aside} ...>
      <h2>{title}</h2>
      <p>"“{words}”"</p>
    </div>
    <button on.click={@is_put_aside = not @is_put_aside}>
      if @is_put_aside { "Gran’s words" } else { "Put aside" }
    </button>
  </div>
}

pub view Memory() {
  occasion = occasions[game.chosen]

  <section class="memory" aria-label="Memory">
    <Words id="memory-words" title="{occasion.title}, {occasion.year}" words={occasion.memory}/>
    <div class="actions">
      <button class="primary" autofocus aria-describedby="memory-words" on.click={game.walk_on()}>
        "Walk on"
      </button>
      <AskGran/>
    </div>
  </section>
  <News/>
}

// On a phone the ending fills the view, and there may still be keepsakes to look for.
var ending_put_aside_in: u32? = none

view Ending() {
  is_put_aside = @ending_put_aside_in == game.village_number

  <section class="ending" class.aside={is_put_aside} aria-label="The end">
    if not is_put_aside {
      <h2>"Netherfold has come back"</h2>
      <p>
        "That was the last picture, and the river runs under the bridge again. With all twelve "
        "keepsakes, her key opens her door on Waterside, in the village as it was."
      </p>
    }
    if reminder() is some(words) { <p class="reminder">{words}</p> }
    <div class="actions">
      if is_put_aside {
        <button on.click={@ending_put_aside_in = none}>"The ending"</button>
      } else {
        <button class="primary" on.click={game.go_home()}>"Walk it as it was"</button>
        <AnotherVillage/>
        <button on.click={@ending_put_aside_in = game.village_number}>"Put aside"</button>
      }
    </div>
  </section>
}

pub view AnotherVillage() {
  var asked_about: Leavable? = none
  live village = Leavable.of(game.village_number)

  // If another tab moves on, this stops, and its question goes.
  task ask {
    run while @asked_about == @village

    number = @asked_about else return
    controls.release_all()
    answer = await ask_to_leave(number)
    @asked_about = none
    if answer is some(consent) { game.begin_another_village(consent) }
  }

  if @village is not none {
    <button on.click={@asked_about = @village}>"Another village"</button>
  }
}
