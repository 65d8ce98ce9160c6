// Every way that the player goes from one scene to another, and all that ends when they do.
import ./controls
import ./current
import ./digging
import ./door
import ./game { Phase }
import ./gran
import ./hand
import ./rules/progress { Trip }
import ./rules/world { PictureId }
import ./saves

// What becomes of the picture in the player's hand. The next one to find comes lowered.
type Handling = untouched | lowered | swapped_for_the_next

// A cut takes away any past that's showing. Otherwise it fades on from where it is.
table Transition   | phase: Phase | is_a_cut: Bool | picture: Handling {
  lined_up         | :remembering | true           | :untouched
  gone_back        | :remembering | true           | :lowered
  gone_to_a_street | :searching   | true           | :lowered
  returned         | :searching   | false          | :swapped_for_the_next
  gone_home        | :at_home     | false          | :untouched
  new_village      | :searching   | true           | :swapped_for_the_next
}

// The memory that the guide's reminder is about. It outlasts the memory itself.
pub var last_memory: PictureId? = none

fn make(transition: Transition) {
  // Whatever the player was doing or being told is always left behind.
  digging.dig.stop()
  door.shut()
  gran.end_remark()
  gran.stop_leading()

  game.set_phase(transition.phase, transition.is_a_cut)
  if transition.picture != :untouched { hand.lower() }
  if transition.picture == :swapped_for_the_next { hand.take_the_next() }
  match transition {
    :lined_up | :gone_back => {
      game.set_mist(hand.picture.viewpoint.spot)
      @last_memory = hand.chosen
      current.change((edit visit) => visit.stand_still())
      controls.release_all()
    }
    :gone_home => {
      game.set_mist(none)
      @last_memory = none
    }
    :new_village => {
      digging.clear_away()
      @last_memory = none
    }
    :gone_to_a_street | :returned => {}
  }
}

pub fn remember() { make(:lined_up) }

// Goes where the tin offers to, with that picture in the hand.
pub fn travel(id: PictureId) {
  var taken: Trip? = none
  current.change((edit visit) => taken = visit.travel(game.world, id))
  trip = taken else return

  // A reload may come before the player has rested here.
  saves.keep_pose(game.village_number, game.pose)
  hand.choose(id)
  match trip {
    :back => make(:gone_back)
    :to_its_street => make(:gone_to_a_street)
  }
}

pub fn walk_on() {
  current.change((edit visit) => visit.leave_memory(hand.picture))
  make(:returned)
}

pub fn go_home() {
  // Someone who's standing in a ruin would be shut in when its doors came back.
  current.change((edit visit) => visit.step_clear(game.world.whole))
  make(:gone_home)
}

pub fn return_to_the_ruins() { make(:returned) }
pub fn arrive_in_a_new_village() { make(:new_village) }
