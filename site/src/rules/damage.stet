// What a page knows of damage to its saved text, from finding it until a save replaces the text.
import ./logbook { Logbook }
import ./salvage

pub type Damage =
  | unseen
  // `rescued` is what could be read of the text, and the page's own logbook hasn't got it yet.
  | found(text: Text, rescued: Logbook)
  // A save has taken in the rescued parts. If that save failed, the text is still there, and
  // rescuing it again would take back the moves made since.
  | taken_in(text: Text)
  | replaced

// `unreadable` is the text that's saved now, or none if that's sound.
pub fn Damage.after_reading(take self, unreadable: Text?) -> Damage {
  text = unreadable else return if self == :unseen { :unseen } else { :replaced }
  if self is :found(known, _) | :taken_in(known) and known == text { return self }
  :found(text, salvage.read(text).book)
}

pub fn Damage.after_saving(self) -> Damage {
  if self is :found(text, _) { :taken_in(text) } else { self }
}

// Adds any rescued parts to the last logbook that was read whole.
pub fn Damage.mend(self, take book: Logbook) -> Logbook {
  if self is :found(_, rescued) { book.with_parts(rescued) } else { book }
}
