import sim
import system { FakeDisk }

with Fs, Disk, FileInfo, FileControl = FakeDisk.new()

// This counts reading the file, as well as decoding and refusing it.
fn memory_to_open(contents: Text) -> Int {
  Fs.files["journal"] = copy contents.bytes
  sim.bytes_allocated(() => { expect open("journal") fails Trouble.refused(_, _) })
}

test "the lines after a bad one take no more than twice their size, even to read" {
  start = each("\n", "crown journal at 1\n\n")
  rest = each("\n", "rope\n", "2 hint - -\n").repeat(100_000)
  expect memory_to_open(start + rest) - memory_to_open(start) <= 2 * rest.size
}
