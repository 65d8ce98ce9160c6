import widgets/dialog
import ./album { Album }
import ./autosave  // This import starts its tasks.
import ./bells { SoundSwitch }
import ./controls { Pad }
import ./digging
import ./door { AtHome }
import ./ending { Ending }
import ./frames  // This import starts its tasks.
import ./game
import ./hand { Hand }
import ./held { HeldPrint }
import ./help { Help, run_shortcut }
import ./keepsakes { Glint, Unearthed }
import ./memory { Memory }
import ./narration { News }
import ./plan { Plan }
import ./rules/water { level_below, meters }
import ./rules/world { picture_count }
import ./stage { Stage }
import ./tin { Tin }
import ./village/valley { street_names }

view Page() {
  live drop = meters(level_below(0) - game.progress.level())

  <main
    class="dark"
    class.in-the-past={game.phase != :searching}
    on.keydown={
      controls.press_key(event)
      run_shortcut(event)
    }
    on.keyup={controls.release_key(event)}
  >
    <Stage/>
    if game.is_in_memory { <Glint id={hand.chosen}/> }
    if hand.is_raised { <HeldPrint/> }
    <header class="heading">
      <h1>"The Village Comes Back"</h1>
      <p id="street">{street_names[game.street]}</p>
      <p id="tally">
        <span id="finds">
          "{game.progress.found_count()} of {picture_count} found · "
          <span class="drop">"water down {@drop.to_fixed(1)} m"</span>
        </span>
        <span class="separator">" · "</span>
        <span id="keepsakes">"{game.progress.dug_count()} of {picture_count} keepsakes"</span>
      </p>
    </header>
    match game.phase {
      :searching => {
        <Hand/>
        <Album/>
        <Plan/>
        if game.is_over and not narration.is_busy { <Ending/> } else { <News/> }
      }
      :remembering => if game.is_in_memory { <Memory/> }
      :at_home => <AtHome/>
    }
    if game.can_walk { <Kit/><Pad/> }
    if digging.unearthed is some(id) { <Unearthed id={id}/> }
    <div class="tools"><SoundSwitch/><Help/></div>
    <Tin/>
    <dialog.ConfirmDialog/>
  </main>
}

view Kit() {
  <div class="kit">
    if game.phase != :at_home {
      <button
        class.digging={digging.dig.running}
        class.idle={game.is_in_memory}
        on.click={digging.dig()}
      >
        "Dig"
      </button>
    }
    <button on.click={tin.open()}>"The tin"</button>
  </div>
}
