// Leaving a village loses its finds, so the player has to agree to it.
import widgets/dialog

// A yes, and the village that it was about. Another tab may have moved on while the question was up.
pub check Consent { pub village: u32 }

pub fn ask_to_leave(village: u32) -> Consent? {
  claim if result is some(consent) { consent.village == village and dialog.confirm returned true }

  detail = "It has the same story, with new ruins and viewpoints. You can’t come back to this one."
  question = "Start again in another village?"
  if not await dialog.confirm(question, detail: detail, accept: "Start again") { return none }
  Consent { village }
}
