import sim

const sample = "crown journal at 2\n1 none ED ED,CD,AD\n2 hint BC,GD -\n3 answer - EE,BE,AE,AA\n"

test "a journal with each kind of help is read, and written back the same" {
  book = decode(each(sample, sample.trim_end()))
  expect book.last_opened == 2
  expect book.listing() == """
    Archipelago 1: won unaided, ED CD AD
    Archipelago 2: 2 of 4 days planned with hints
    Archipelago 3: won with the answer, EE BE AE AA
    Won: 2. Unaided: 1.
    """
  expect encode(book) == sample
}

test "an empty file is a new journal" { expect encode(decode("")) == "crown journal at 1\n" }

test "every kind of entry is written back the same" {
  line = each(
    "1 hint - -",
    "1 none ED,CD,CF -",
    "1 none - ED,CD,AD",
    "1 answer ED,CD,AD ED,CD,AD",
    "1 hint DE,DC,DA ED,CD,AD",
    "9223372036854775807 answer - -",
  )
  text = "crown journal at 9223372036854775807\n{line}\n"
  expect encode(decode(text)) == text
}

test "a file has to begin with the heading" {
  text = each(
    "\n",
    " ",
    "rope\nbiscuits\n",
    "1 none ED -\n",
    "crown journal at \n",
    "crown journal at 0\n",
    "crown journal at 01\n",
    "crown journal at +1\n",
    "crown journal at 1 \n",
    "crown journal at 1\r\n",
    "crown journal at 9223372036854775808\n",
    "Crown journal at 1\n",
  )
  expect decode(text) fails BadLine { line_number: 1, flaw: :bad_heading }
}

fn refusal(contents: [u8]) -> BadLine {
  _ = decode(contents) catch bad { return bad }
  panic("the journal was accepted")
}

// The line after this one is bad too, and mustn't be the one that's reported.
fn flaw_in(line: Str) -> Flaw {
  bad = refusal("crown journal at 1\n1 none ED -\n{line}\nrope\n")
  expect bad.line_number == 3
  bad.flaw
}

test flaw_in {
  ""                        => :bad_entry
  "2 hint BC"               => :bad_entry
  "2 hint BC - -"           => :bad_entry
  "2 hint BC "              => :bad_entry
  "2  hint BC -"            => :bad_entry
  "02 hint BC -"            => :bad_entry
  "2 unaided BC -"          => :bad_entry
  "2 hint bc -"             => :bad_entry
  "2 hint BC, -"            => :bad_entry
  "2 hint BCGD -"           => :bad_entry
  "2 hint B,C -"            => :bad_entry
  "2 hint BZ,B -"           => :bad_entry
  "2 hint BZ BC,B"          => :bad_entry
  "1 hint - -"              => :out_of_order
  "2 none - -"              => :blank_entry
  "2 none BC,EE -"          => :illegal_plan
  "2 none BZ -"             => :illegal_plan
  "2 none CC,CC,CC,CC,CC -" => :illegal_plan
  "2 none AA BC,GD,CD,BC"   => :illegal_plan
  "2 none - BC,GD,CD"       => :false_win
  "2 none - CC,CC,CC,CC"    => :false_win
  "2 none - BC,GD,CD,BC,BC" => :false_win
  "2 none - EE,BE,AE,AA"    => :false_win
  "2 none BC,GD,CD,BC -"    => :missing_win
}

test "a line's form is checked before its number or its plan, however many days it has" {
  days = each("BZ", "CC,CC,CC,CC,CC,CC,CC,CC,CC")
  rest = each("{days},C -", "{days},cc -", "{days} BC,G", "- {days},C")
  expect flaw_in("{each(1, 2)} none {rest}") == :bad_entry
}

test "a plan or a win may take every day allowed, but no more" {
  number = each(1, 2, 4, 7, 10)
  start = "crown journal at 1\n{number} none"
  answer = puzzle.Puzzle.new(number).answer
  days = spell_plan(answer.plan, ",")
  expect encode(decode("{start} {days} {days}\n")) == "{start} {days} {days}\n"

  // The boats stay where they are for one more day.
  longer = spell_plan(answer.plan + [answer.boats()], ",")
  expect refusal("{start} {longer} {days}\n").flaw == :illegal_plan
  expect refusal("{start} {days} {longer}\n").flaw == :false_win
}

test "numbers rise by their value, and not by their spelling" {
  expect decode("crown journal at 1\n9 hint - -\n10 hint - -\n2 hint - -\n") fails BadLine {
    line_number: 4,
    flaw: :out_of_order,
  }
}

test "a blank line at the end is refused" {
  expect decode("{sample}\n") fails BadLine { line_number: 5, flaw: :bad_entry }
}

test "a journal that's cut short is taken as whole, unless it's cut inside a line" {
  size = each(1..sample.size)
  kept = sample[..size]
  if kept.ends_with("\n") or sample[size] == '\n' {
    expect encode(decode(kept)) == "{kept.trim_end()}\n"
  } else {
    expect refusal(kept).line_number == kept.count("\n") + 1
  }
}

test "a byte that isn't text is reported at its own line" {
  var damaged = copy sample.bytes
  at = each(0..sample.size)
  damaged[at] = 0xff
  expect refusal(damaged).line_number == sample[..at].count("\n") + 1
}

test "a damaged journal is refused, or else means just what it says" (at: u8, byte: u8) {
  var damaged = copy sample.bytes
  damaged[Int(at) % damaged.size] = byte
  book = decode(damaged) catch _ { return }
  expect encode(book).bytes == damaged
}

// The contents have to be refused, and their own size isn't counted.
fn memory_to_decode(contents: [u8]) -> Int {
  sim.bytes_allocated(() => { _ = refusal(contents) })
}

test "the empty lines after a bad one take no memory to speak of" {
  (start, line_number) = each(("", 1), ("crown journal at 1\n", 2))
  contents = start + "\n".repeat(100_000)
  expect refusal(contents).line_number == line_number
  expect memory_to_decode(contents) < 1000
}

// A wrong file may have any amount of anything, in any line or field.
test "a longer run of junk takes no more memory to refuse, wherever it is" {
  junk = each("\n", "\r\n", " ", ",", "-", "7", "ED,", ",AD", "rope ", "4 hint - -\n")
  at = each(0..=sample.size)
  short = sample[..at] + junk.repeat(100) + sample[at..]
  long = sample[..at] + junk.repeat(2000) + sample[at..]
  expect refusal(long) == refusal(short)
  expect memory_to_decode(long) <= memory_to_decode(short)
}
