// Gran's key, and the door that it opens.
import ../geometry { Spot }
import ../village/village { Village }
import ./camera { Pose }
import ./progress { Progress }
import ./world { picture_count }

const key_reach = 2.0

// What someone who's walking the village as it was meets at her door.
pub type Doorstep = away | locked(missing: Int) | ready

pub fn doorstep(progress: Progress, door: Spot, spot: Spot) -> Doorstep {
  spec is_near = (spot - door).length() <= 2.0
  claim (result is :away) == not is_near
  claim (result is :ready) == (is_near and every id in 0..12 { progress.has_dug(id) })
  claim if result is :locked(missing) { missing > 0 and missing + progress.dug_count() == 12 }

  if not ((spot - door).length() <= key_reach) { return :away }
  missing = picture_count - progress.dug_count()
  if missing > 0 { :locked(missing) } else { :ready }
}

// The eye is level, so from much nearer the fire is below the view. This is still within the key's
// reach, and is in line with her gate, so it's clear of the gateposts.
pub fn view_of_the_hearth(whole: Village) -> Pose {
  door = whole.front_door()
  Pose.facing(Spot { x: whole.home().axes.origin.x, y: door.y + 1.9 }, door)
}
