// Takes in what another tab has saved, or moves on to the next village. The water may be higher
// there, so package.stet lets no other file do either.
import ./consent { Consent }
import ./current
import ./game
import ./saves { Finds }
import ./transitions

task follow_other_tabs {
  restart on saves.finds

  catch_up(saves.finds)
}

pub fn begin_another_village(consent: Consent) { catch_up(Finds { village: consent.village + 1 }) }

fn catch_up(finds: Finds) {
  is_elsewhere = finds.village > game.village_number
  current.change((edit visit) => visit.catch_up(finds.village, finds.found, dug: finds.dug))

  // Another tab may have saved over this one's finds, and a reload would then raise the water.
  saves.keep_finds(current.playing)
  if is_elsewhere { transitions.arrive_in_a_new_village() }
}
