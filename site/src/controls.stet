// The moves that are being held, by keys or on the pad of buttons.
import icons { Icon }
import ./rules/walker { Move }

// Keys go by their position, so that WASD has the same shape on every keyboard.
table move_of(code: Str) -> Move? {
  "KeyW" or "ArrowUp"    => :forward
  "KeyS" or "ArrowDown"  => :back
  "KeyA"                 => :left
  "KeyD"                 => :right
  "KeyQ" or "ArrowLeft"  => :turn_left
  "KeyE" or "ArrowRight" => :turn_right
  else                   => none
}

// A tap can be over before the next frame, so a press is made to last at least this many seconds.
const shortest_press = 0.05

type Holder = keyboard(code: Text) | pointer(id: Int)

// `holder` is none once it has let go, and `seconds` is how long the move has been played for.
data Press { move: Move, holder: Holder?, seconds: F64 = 0.0 }

var presses = List<Press>()

// Returns the moves for a frame of this length. Call it once in every frame.
pub fn play(seconds: F64) -> List<Move> {
  @presses.retain(press => press.holder is not none or press.seconds < shortest_press)
  for edit press in @presses { press.seconds += seconds }
  @presses.map(press => press.move)
}

pub fn press_key(event: KeyEvent) {
  // A Mac doesn't report the keys that are let go while Command is down.
  if event.ctrl or event.alt or event.meta { return release_all() }
  move = move_of(event.code) else return
  event.prevent_default()
  if not event.repeat { hold(move, :keyboard(event.code)) }
}

pub fn release_key(event: KeyEvent) { release(:keyboard(event.code)) }
pub fn release_all() { @presses.clear() }
fn hold(move: Move, holder: Holder) { @presses.push(Press { move, holder }) }

fn release(holder: Holder) {
  for edit press in @presses {
    if press.holder == holder { press.holder = none }
  }
}

// A key that's let go in another window is never reported.
task release_on_leaving {
  loop {
    await Window.wait_for(["blur"])
    release_all()
  }
}

pub view Pad() {
  <div class="pad" role="group" aria-label="Walk">
    for move in Move.all {
      <button
        aria-label={move.label}
        tabindex="-1"
        on.pointerdown={hold(move, :pointer(event.id))}
        on.pointerup={release(:pointer(event.id))}
        on.pointerleave={release(:pointer(event.id))}
        on.pointercancel={release(:pointer(event.id))}
        on.contextmenu={event.prevent_default()}
      >
        match move {
          :turn_left => <Icon name={icons.rotate_ccw}/>
          :forward => <Icon name={icons.arrow_up}/>
          :turn_right => <Icon name={icons.rotate_cw}/>
          :left => <Icon name={icons.arrow_left}/>
          :back => <Icon name={icons.arrow_down}/>
          :right => <Icon name={icons.arrow_right}/>
        }
      </button>
    }
  </div>
}
