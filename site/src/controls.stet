// The moves that are being held, by keys or on the pad of buttons.
import icons { Icon }
import ./rules/walker { Move }

// Keys go by their position, so that WASD has the same shape on every keyboard.
table move_of(code: Str) -> Move? {
  "KeyW" or "ArrowUp"    => :forward
  "KeyS" or "ArrowDown"  => :back
  "KeyA"                 => :left
  "KeyD"                 => :right
  "KeyQ" or "ArrowLeft"  => :turn_left
  "KeyE" or "ArrowRight" => :turn_right
  else                   => none
}

// Each move is kept under whatever is holding it, since two keys can hold the same one.
type Holder = keyboard(code: Text) | pointer(id: Int)

var held = Map<Holder, Move>()

pub live moves = @held.values()

pub fn press_key(event: KeyEvent) {
  // A Mac doesn't report the keys that are let go while Command is down.
  if event.ctrl or event.alt or event.meta { return release_all() }
  move = move_of(event.code) else return
  event.prevent_default()
  if not event.repeat { @held[:keyboard(event.code)] = move }
}

pub fn release_key(event: KeyEvent) { release(:keyboard(event.code)) }
pub fn release_all() { @held.clear() }
fn release(holder: Holder) { _ = @held.swap_remove(holder) }

// A key that's let go in another window is never reported.
task release_on_leaving {
  loop {
    await Window.wait_for(["blur"])
    release_all()
  }
}

pub view Pad() {
  <div class="pad" role="group" aria-label="Walk">
    for move in Move.all {
      <button
        aria-label={move.label}
        tabindex="-1"
        on.pointerdown={@held[:pointer(event.id)] = move}
        on.pointerup={release(:pointer(event.id))}
        on.pointerleave={release(:pointer(event.id))}
        on.pointercancel={release(:pointer(event.id))}
        on.contextmenu={event.prevent_default()}
      >
        match move {
          :turn_left => <Icon name={icons.rotate_ccw}/>
          :forward => <Icon name={icons.arrow_up}/>
          :turn_right => <Icon name={icons.rotate_cw}/>
          :left => <Icon name={icons.arrow_left}/>
          :back => <Icon name={icons.arrow_down}/>
          :right => <Icon name={icons.arrow_right}/>
        }
      </button>
    }
  </div>
}
