import ./album { Album, Hand }
import ./controls { Pad }
import ./game
import ./held { HeldPrint }
import ./stage { Stage }
import ./village/valley { street_names }

view Page() {
  <main class="dark" on.keydown={controls.press_key(event)} on.keyup={controls.release_key(event)}>
    <Stage/>
    if game.is_raised { <HeldPrint/> }
    <header class="heading">
      <h1>"The Village Comes Back"</h1>
      <p id="street">{street_names[game.street]}</p>
    </header>
    <Hand/>
    <Album/>
    <Pad/>
  </main>
}
