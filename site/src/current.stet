// The game that's being played. Only a var's own file can change it, so every handler, action and
// task has to go through `change`, and keep its rule. Don't add anything else here.
import ./rules/visit { Visit }
import ./saves

pub var playing = Visit(
  saves.finds.village,
  saves.finds.found,
  saves.last_pose(saves.finds.village),
  dug: saves.finds.dug,
)

pub fn change(step: fn(edit Visit)) {
  var next = copy @playing
  step(edit next)

  // The water never rises over a place that has been uncovered.
  proved require next.carries_on_from(@playing)
  @playing = next
}
