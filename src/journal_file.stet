// Keeps a journal in a file, and checks before each save that nothing else has changed it. Games
// take turns, but what another program writes between that check and the rename is lost.
import file_changes { Snapshot }
import io
import ./journal { Journal }
import ./journal_text { BadLine }

// `seen` is what the file held when this game last read or saved it.
pub type JournalFile { path: Path, seen: Snapshot, has_saved: Bool = false }

pub type Trouble = unreadable(io.Error) | refused(name: Text, BadLine) | unsaved(io.Error)

pub Trouble is Shown {
  fn text(self) -> LogLine {
    match self {
      :unreadable(cause) => "can't read the journal: {cause}"
      :refused(name, bad) => "{name}: line {bad.line_number}: {bad.flaw.message}"
      :unsaved(cause) => "can't save the journal: {cause}"
    }
  }
}

// The disk may fail after the new file has taken the old one's place, as when the folder is synced.
// A save reports any such failure as `other`, and has changed nothing if it gives another reason.
pub fn Trouble.may_have_changed_file(self) -> Bool {
  self is :unsaved(cause) and cause.reason is :other
}

// This is the only way to get a JournalFile, so a file that's refused can't be saved.
pub fn open(path: Path) -> (JournalFile, Journal) {
  claim never uses files except [files.read]

  seen = file_changes.snapshot(path) catch cause { fail Trouble.unreadable(cause) }
  book = journal_text.decode(seen.bytes else []) catch bad {
    fail Trouble.refused(path.display(), bad)
  }

  (JournalFile { path, seen }, book)
}

// After the first save, the file is only touched if the journal has changed.
pub fn JournalFile.save(edit self, book: Journal) {
  claim never uses files except [Snapshot.replace_if_unchanged]
  claim if succeeds { Snapshot.replace_if_unchanged never failed }

  contents = journal_text.encode(book).into_bytes()
  if @has_saved and @seen.bytes == contents { return }

  @seen.replace_if_unchanged(@path, contents) catch cause { fail Trouble.unsaved(cause) }
  @seen = Snapshot { bytes: contents }
  @has_saved = true
}

// A save has failed with the one reason for which the library doesn't vouch for the old file.
pub spec fn is_save_in_doubt() -> Bool {
  any Snapshot.replace_if_unchanged(_, _, _, _) failed cause { cause.reason is :other }
}
