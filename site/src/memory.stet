// The panel that a memory has, once it has faded in.
import ./gran { AskGran }
import ./hand
import ./narration { News }
import ./transitions
import ./village/story { occasions }

pub view Memory() {
  occasion = occasions[hand.chosen]

  <section class="memory" aria-label="Memory">
    <Words id="memory-words" title="{occasion.title}, {occasion.year}" words={occasion.memory}/>
    <div class="actions">
      <button
        class="primary"
        autofocus
        aria-describedby="memory-words"
        on.click={transitions.walk_on()}
      >
        "Walk on"
      </button>
      <AskGran/>
    </div>
  </section>
  <News/>
}

// What Gran says in the past, which can be put aside to see what's behind it.
pub view Words(title: Str, words: Str, ...div) {
  var is_put_aside = false

  <div class="words" class.aside={@is_put_aside}>
    <div hidden={@is_put_aside} ...>
      <h2>{title}</h2>
      <p>"“{words}”"</p>
    </div>
    <button on.click={@is_put_aside = not @is_put_aside}>
      if @is_put_aside { "Gran’s words" } else { "Put aside" }
    </button>
  </div>
}
