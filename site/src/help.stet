// The welcome, which is also the help, and the keys that it lists.
import icons { Icon }
import widgets/dialog
import widgets/shortcuts { Command }
import ./controls
import ./digging
import ./game
import ./gran
import ./hand
import ./leaving { AnotherVillage }
import ./prints { Print }
import ./rules/world { picture_count }
import ./tin

type Shortcut = raise | next_picture | ask_gran | dig | open_tin

const commands: List<Command<Shortcut>> = [
  Command { id: Shortcut.raise, label: "Hold up the picture", keys: "space" },
  Command { id: Shortcut.next_picture, label: "Next picture", keys: "n" },
  Command { id: Shortcut.ask_gran, label: "Ask Gran the way", keys: "g" },
  Command { id: Shortcut.dig, label: "Dig", keys: "f" },
  Command { id: Shortcut.open_tin, label: "The tin", keys: "t" },
]

var listener = shortcuts.Listener()
var is_open = game.progress.found_count() == 0

fn works_now(shortcut: Shortcut) -> Bool {
  match shortcut {
    :raise | :next_picture | :dig => game.phase == :searching
    :ask_gran => game.phase == :searching or game.is_in_memory
    :open_tin => game.can_walk
  }
}

pub fn run_shortcut(event: KeyEvent) {
  // Someone who means to lower the picture would press "Walk on", which has the focus.
  if event.code == "Space" and game.phase == :remembering { return event.prevent_default() }

  shortcut = @listener.press(event, commands.filter(it => works_now(it.id))) else return
  if event.repeat { return }
  match shortcut {
    :raise => hand.raise_or_lower()
    :next_picture => hand.choose((hand.chosen + 1) % picture_count)
    :ask_gran => gran.ask()
    :dig => digging.dig()
    :open_tin => tin.open()
  }
}

fn open() {
  controls.release_all()
  @is_open = true
}

pub view Help() {
  <button class="icon" aria-label="How to play" on.click={open()}>
    <Icon name={icons.circle_question_mark}/>
  </button>
  if @is_open { <Welcome/> }
}

view Welcome() {
  <dialog.Dialog class="welcome light" aria-label="Welcome" on.close={@is_open = false}>
    <div class="fan">
      <Print id={1} width={360}/><Print id={0} width={360}/><Print id={3} width={360}/>
    </div>
    <h2>"The Village Comes Back"</h2>
    <p>
      "They drowned Netherfold in 1957. This summer the reservoir is drying up, and you’ve come with "
      "the twelve photographs that your Gran kept in a toffee tin."
    </p>
    <p>
      <b>"Find where each one was taken."</b>
      " Hold it up, and move until the corners that are left line up with its rings."
    </p>
    <p>
      <b>"Then step into the memory."</b>
      " A keepsake glints there, and Ask Gran points the way. Remember the place by the stones, walk "
      "on, and Dig there in the ruins. With all twelve keepsakes, her key opens her door on "
      "Waterside."
    </p>
    <p>
      <b>"The tin holds your finds, and saves the walk."</b>
      " Choose Go back for a found picture, or Go to its street for one to find."
    </p>
    <div class="keys">
      <dl class="shortcuts">
        <div><dt>"Walk"</dt><dd>"WASD, or click"</dd></div>
        <div><dt>"Turn"</dt><dd>"← →, or drag"</dd></div>
        <div><dt>"Nudge"</dt><dd>"tap a key"</dd></div>
      </dl>
      <shortcuts.Sheet commands={commands}/>
    </div>
    <p class="touch-help">
      "Drag to turn, and tap the ground to walk there. The arrows take small steps, in a memory "
      "too. Dig and The tin are beside them."
    </p>
    <div class="actions">
      <button class="primary" autofocus on.click={@is_open = false}>"Walk down"</button>
      if game.progress.found_count() > 0 { <AnotherVillage/> }
    </div>
  </dialog.Dialog>
}
