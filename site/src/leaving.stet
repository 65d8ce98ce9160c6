// Leaving a village loses its finds, so the player has to agree to it.
import widgets/dialog

// The number of a village that has another after it.
pub type Leavable = u32 where it < u32.max_value()

// A yes, and the village that it was about. Another tab may have moved on since it was asked.
pub check Consent { pub village: Leavable }

pub fn ask_to_leave(village: Leavable) -> Consent? {
  claim if result is some(consent) { consent.village == village and dialog.confirm returned true }

  detail = "It has the same story, with new ruins and viewpoints. You can’t come back to this one."
  question = "Start again in another village?"
  if not await dialog.confirm(question, detail: detail, accept: "Start again") { return none }
  Consent { village }
}
