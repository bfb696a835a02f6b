// When R works. All of these have to hold:
//
// 1. The last look at the file, by q or by a save, found what something else wrote.
// 2. The screen has room to offer R, in the title or in the question at q.
// 3. A frame with that offer has been drawn since both became so.
//
// R then writes over just the contents that were found, which are `FileState.replaceable`.
import extra/term_ui as ui
import ./file_state { FileState }

// On a smaller screen, the question at q might be cut off before it offers R.
const min_question_columns = 36
const min_question_rows = 8

pub fn fits_in_question(columns: Size, rows: Size) -> Bool {
  columns >= min_question_columns and rows >= min_question_rows
}

// Returns whether the screen offers R. The view has to call this each time that it runs.
pub fn update(edit file: FileState, has_room: Bool) -> Bool {
  is_offered = file.theirs() is not none and has_room
  if not is_offered {
    file.note_offer(is_drawn: false)
  } else if not file.is_offer_drawn and ui.after("offer", 1us) {
    // No time passes between keys that come together, so even this timer waits for a frame.
    file.note_offer(is_drawn: true)
  }

  is_offered
}

// Whether there's an offer, or a reason for one, that the engineer hasn't seen yet.
pub fn is_pending(file: FileState) -> Bool { file.theirs() is not none and not file.is_offer_drawn }

// Whether R was just pressed, and counts.
pub fn is_accepted(file: FileState) -> Bool {
  // The key comes first so that the question lists it in the very frame that makes the offer.
  ui.is_pressed(:char('R'), help: "replace") and file.replaceable() is not none
}
