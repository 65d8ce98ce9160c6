// Digging in the ruins, and what it leaves behind.
import ./controls
import ./current
import ./game
import ./geometry { Spot }
import ./gran
import ./rules/progress { Dig }
import ./rules/world { PictureId }
import ./saves

const dig_time = 1s
const most_holes = 20

// The oldest hole is first.
pub var holes: List<Spot> = []

// The keepsake that's just come up.
pub var unearthed: PictureId? = none

pub action dig() {
  skip if running

  if game.phase != :searching { return gran.say(:not_here) }
  current.change((edit visit) => visit.stand_still())
  await sleep(dig_time)

  var answer = Dig.silt
  current.change((edit visit) => answer = visit.dig(game.world))
  @holes.push(game.pose.spot)
  if @holes.size > most_holes { _ = @holes.remove(0) }
  match answer {
    :keepsake(id) => {
      saves.keep_finds(current.playing)
      controls.release_all()
      gran.end_remark()
      @unearthed = id
    }
    :close => gran.say(:close)
    :silt => gran.say(:silt)
  }
}

pub fn put_in_the_tin() { @unearthed = none }

pub fn clear_away() {
  @holes = []
  @unearthed = none
}
