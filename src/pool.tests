import io
import system { FakeDisk }

with Fs, Disk, FileInfo, FileControl = FakeDisk.new()

const valid = "difficulty: easy\nab\n"

test "the pool is the folder's .txt files, in order of name" {
  io.make_folders("pool/drafts")
  for name in ["b.txt", "a.TXT", ".#b.txt", "b.txt~", "notes.md"] { io.save("pool/{name}", valid) }
  io.save("pool/drafts/c.txt", valid)
  pool = read_pool("pool")
  expect pool.puzzles.map(puzzle => puzzle.name) == ["a.TXT", "b.txt"]
  expect pool.rejected.is_empty()
}

test "a file that can't be used is set aside, and the rest are read" {
  io.make_folders("pool/a.txt")
  io.save("pool/b.txt", "difficulty: easy\nab\nabc\n")
  io.save("pool/c.txt", valid)
  pool = read_pool("pool")
  expect pool.puzzles.map(puzzle => puzzle.name) == ["c.txt"]
  expect pool.rejected == [
    Rejected { name: "a.txt", reason: "it's a folder" },
    Rejected { name: "b.txt", reason: "row 2 isn't as long as row 1" },
  ]
}

test "a missing folder isn't an empty pool" {
  expect read_pool("pool") fails io.Error { reason: :missing, .. }
}

test "a disk error isn't taken for a bad puzzle" {
  io.make_folders("pool")
  io.save("pool/a.txt", valid)
  Fs.read.answer_next(:failed(:other))
  expect read_pool("pool") fails io.Error { reason: :other, .. }
}
