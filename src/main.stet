// crown [--journal FILE] [NUMBER]
//
// Plays The Windblown Crown, reading and printing whole lines.
import cli
import io
import ./command
import ./game { Game }
import ./instructions { reminder, rules }
import ./journal_file { JournalFile, Trouble, is_save_in_doubt }
import ./puzzle { Number }

// Plan a voyage that is certain to catch a crown that blows to another island every night.
data Options {
  archipelago: Number?,  // the archipelago to start at
  journal: cli.File?,    // keep plans and wins in this file, and come back to them
}

Options is cli.Cli { archipelago as "NUMBER", journal as "--journal FILE" }

// The one way to write a file is to save a journal that was opened, and so wasn't refused.
claim never uses files except [files.read, JournalFile.save]
claim never uses Console except [show, cli.read, cli.report]

const save_warning = "The journal may already have your last change."

fn start(options: Options) -> (Game, JournalFile?) {
  name = options.journal else return (Game.new(options.archipelago else 1), none)
  (file, book) = journal_file.open(name.path())
  (Game.new(options.archipelago else book.last_opened, book), file)
}

// Saves first, so that the player is never shown what the journal could still lose.
fn show(text: Str, session: Game, edit file: JournalFile?) {
  claim before Console.print(_) {
    if session.journal is some(latest) and old file is not none {
      JournalFile.save(book: latest) returned _
    }
  }

  if session.journal is some(book) and edit file is some(opened) { opened.save(book) }
  Console.print(text)
}

fn play(options: Options) {
  claim is_save_in_doubt() == (fails Trouble(trouble) and trouble.may_have_changed_file())

  var (session, file) = start(options)
  var input = io.stdin()
  show("{rules}\n{reminder}\n\n{session.view()}", session, edit file)
  while input.read_line() is some(line) {
    order = command.parse(line.utf8_lossy()) else {
      show("\n{reminder}", session, edit file)
      continue
    }

    reply = session.obey(order)
    show("\n{reply}", session, edit file)
    if order is :quit { return }
  }
}

pub fn main() -> u8 {
  // The player is warned exactly when a save that failed may have changed the file.
  claim is_save_in_doubt() == (any io.print_error(text) returned _ { text.ends_with(save_warning) })

  options = cli.read<Options>("crown") catch e { return cli.report(e) }
  play(options) catch e {
    if e is Trouble(trouble) and trouble.may_have_changed_file() {
      // Both lines go in one write, since the first would mislead if a kill left it alone.
      io.print_error("crown: {trouble}\n{save_warning}")
      return 2
    }

    return io.report(2, "crown: {e}")
  }

  0
}
