// The game that's being played. Only a var's own file can change it, so every handler, action and
// task has to go through `change` or `drain`, and keep their rules. Don't add anything else here.
import ./game
import ./rules/visit { Visit }
import ./saves

pub var playing = Visit(
  saves.finds.village,
  saves.finds.found,
  saves.last_pose(saves.finds.village),
  dug: saves.finds.dug,
)

pub fn change(step: fn(edit Visit)) {
  var next = copy @playing
  step(edit next)

  // The water never rises over a place that has been uncovered.
  proved require next.carries_on_from(@playing)

  // Nor does it fall, except by `drain`.
  proved require next.village > @playing.village
    or next.progress.level() == @playing.progress.level()
  @playing = next
}

pub fn drain(millimeters: u16) {
  // The water falls only while the player is in the ruins, and can see it go.
  proved require game.phase == :searching and game.past_share == 0.0
  claim @playing.carries_on_from(old @playing)
  claim @playing.progress.level() >= old @playing.progress.level() - millimeters

  @playing.recede(millimeters)
}
