// The last page on which a borrower wrote. Their bookmark can't be before it.
import ./answer { Reader }
import ./book { Book, PageNumber }

pub data FurthestNote { writer: Reader, page: PageNumber }

pub spec fn FurthestNote.is_shown_by(self, returned: Book) -> Bool {
  returned.page(@page).has_note_by(@writer) and every later: PageNumber {
    if later > @page { not returned.page(later).has_note_by(@writer) }
  }
}

// Returns none if they wrote nothing.
pub fn FurthestNote.by(writer: Reader, returned: Book) -> FurthestNote? {
  claim if result is some(note) { note.writer == writer and note.is_shown_by(returned) }
  claim if result is none {
    every number: PageNumber { not returned.page(number).has_note_by(writer) }
  }

  index = try returned.pages.find_last_where(page => page.has_note_by(writer))
  FurthestNote { writer, page: index + 1 }
}
