// The "Another village" button. It can leave only with a Consent, which it has no way to make.
import ./catching_up
import ./consent { Leavable, ask_to_leave }
import ./controls
import ./game

pub view AnotherVillage() {
  var asked_about: Leavable? = none
  live village = Leavable.of(game.village_number)

  // If another tab moves on, this stops, and its question goes.
  task ask {
    run while @asked_about == game.village_number

    controls.release_all()
    answer = await ask_to_leave()
    @asked_about = none
    if answer is some(consent) { catching_up.begin_another_village(consent) }
  }

  if @village is not none {
    <button on.click={@asked_about = @village}>"Another village"</button>
  }
}
