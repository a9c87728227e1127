// A model of the journal, which shares no code with the real one. It learns what a plan does from
// the screen of a game that has no journal.
import server/scenarios { read_file }
import ../command
import ../game { Game }
import ../player { enter }
import ../puzzle { Number }
import ./helpers { Typed, check_replies, file_name, keeping, reminder, view, with_tool }

type Page {
  plan: List<Text> = [],
  hinted: Bool = false,
  answered: Bool = false,
  win: List<Text> = [],
}

type Diary { at: Number = 1, pages: Map<Number, Page> = Map() }

// Returns the reply that the line should get.
fn Diary.follow(edit self, line: Str) -> Text {
  order = command.parse(line) else return reminder
  if order is :visit(_) | :next {
    @at = if order is :visit(number) { number } else { @at + 1 }
    while order is :next and not @page(@at).win.is_empty() { @at += 1 }
    return @screen()
  }

  edit page = @pages.get_or_insert(@at, Page {})
  var plain = Game.new(@at)
  _ = enter(edit plain, page.plan.join(" "))
  reply = enter(edit plain, line)
  page.plan = plan_on(plain.view())
  if page.win.is_empty() {
    if order is :hint { page.hinted = true }
    if order is :answer { page.answered = true }
    if reply.contains("you have caught it") { page.win = page.plan }
  }

  reply
}

fn plan_on(screen: Str) -> List<Text> {
  rows = screen.lines().filter(line => line.starts_with("  Boat ")).map(row => row.words().list())
  List.filled_by(rows[0].size - 2, day => rows[0][day + 2] + rows[1][day + 2])
}

fn Diary.page(self, number: Number) -> Page { @pages.get(number) else Page {} }

fn Diary.screen(self) -> Text { view(@at, @page(@at).plan.join(" ")) }

fn field(days: [Text]) -> Text {
  if days.is_empty() { "-" } else { days.join(",") }
}

fn Diary.file(self) -> Text {
  var text = "crown journal at {@at}\n"
  for number in @pages.keys().sorted() {
    page = @page(number)
    help = if page.answered { "answer" } else if page.hinted { "hint" } else { "none" }
    line = "{number} {help} {field(page.plan)} {field(page.win)}\n"
    if not line.ends_with("none - -\n") { text.add(line) }
  }

  text
}

// Runs of lines that make wins likely, in more than one archipelago.
table Move          | lines: Str {
  win_1             | "visit 1\nrestart\ned cd ad"
  win_1_another_way | "visit 1\nrestart\nde dc da"
  lose_1            | "visit 1\nrestart\ned cd cf"
  win_1_by_changing | "visit 1\nrestart\ned cf ad\nchange 2 cd"
  begin_2           | "visit 2\nbc gd"
  finish_2          | "visit 2\ncd bc"
  win_3             | "visit 3\nee be ae aa"
}

type Turn = typed(Typed) | move(Move)
type Sitting = List<Turn> where it.size <= 8
type Sittings = List<Sitting> where it.size <= 3

test "over several sessions, the replies and the file match the model" (sittings: Sittings)
    with scenarios {
  with_tool(() => {
    var diary = Diary {}
    for sitting in sittings {
      var input = "", replies: List<Text> = [diary.screen()]
      for turn in sitting {
        input += match turn {
          :typed(typed) => "{typed.line}\n"
          :move(move) => "{move.lines}\n"
        }
      }

      for line in input.lines() { replies.push(diary.follow(line)) }
      check_replies(keeping, input, replies)
      expect read_file(file_name) == diary.file()
    }
  })
}
