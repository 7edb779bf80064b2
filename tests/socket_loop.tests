// Runs the socket loop that README.md shows.

import headroom { Buffer, BufferHeap }
import random
import ./helpers { expect_same_as_readme }

// `receive` reads into the room that it's given, and returns the count, which is 0 at the end.
fn read_lines(
  edit heap: BufferHeap,
  inbox: Buffer,
  receive: fn(edit [u8]) -> Size,
  handle: fn([u8]),
) {
  loop {
    kept = heap.bytes(inbox).size
    heap.grow(inbox, 4096)
    count = receive(edit heap.bytes(inbox)[kept..])
    heap.truncate(inbox, kept + count)  // Give back what the read didn't fill.
    if count == 0 { break }

    last_newline = heap.bytes(inbox)[kept..].find_last('\n') else continue
    for line in heap.bytes(inbox)[..kept + last_newline].split('\n') { handle(line) }
    heap.consume(inbox, kept + last_newline + 1)  // Part of a line may be left for the next read.
  }

  // The last line needn't end with a newline.
  if not heap.bytes(inbox).is_empty() { handle(heap.bytes(inbox)) }
  heap.truncate(inbox, 0)
}

// The stream is many times the size of the heap, so the buffer reaches the heap's end and moves
// back.
test "every line arrives whole, however the reads divide them" (seed: u64) {
  var rng = random.new(seed), heap = BufferHeap(10_000)
  sent = List.filled_by(300, number => "{number} ".repeat(rng.below(100)))
  stream = sent.join("\n") + "\nunfinished"
  inbox = heap.open(heap.label("inbox"))

  var received = List<Text>(), at = 0
  read_lines(
    edit heap,
    inbox,
    room => {
      count = min(rng.between(1, if rng.chance(0.5) { room.size } else { 20 }), stream.size - at)
      room[..count].copy_from(stream.bytes[at..at + count])
      at += count
      count
    },
    line => received.push(line.utf8_lossy()),
  )

  expect received == sent + ["unfinished"] and heap.bytes(inbox).is_empty()
  expect heap.report().heap.bytes_copied * 10 < stream.size
}

// Returns the lines that are handed over, if the first reads have these sizes and the rest take all
// that they can. The inbox has to end up empty.
fn lines_of(stream: [u8], reads: [Int]) -> List<List<u8>> {
  var heap = BufferHeap(stream.size + 4096), lines = List<List<u8>>(), at = 0, turn = 0
  inbox = heap.open(heap.label("inbox"))
  read_lines(
    edit heap,
    inbox,
    room => {
      count = min(min(reads.get(turn) else room.size, room.size), stream.size - at)
      room[..count].copy_from(stream[at..at + count])
      (at, turn) = (at + count, turn + 1)
      count
    },
    line => lines.push(copy line),
  )

  expect heap.bytes(inbox).is_empty()
  lines
}

test "the last line is handed over, with or without a newline" {
  reads = [each(1..=13), each(1..=13), each(1, 13)]
  expect lines_of("one\ntwo\nthree", reads).map(line => line.utf8_lossy())
    == ["one", "two", "three"]
  expect lines_of("one\ntwo\n", reads).map(line => line.utf8_lossy()) == ["one", "two"]
  expect lines_of("", reads).is_empty()
}

test "the lines of any stream add up to it" (pieces: List<List<u8>>, reads: List<u8>) {
  stream = pieces.join("\n")
  lines = lines_of(stream, reads.map(size => Int(size) + 1))
  expect lines.all(line => not line.has('\n'))

  ending = if stream.is_empty() or stream.ends_with("\n") { "" } else { "\n" }
  expect lines.flat_map(line => concat([line, "\n"])) == concat([stream, ending])
}

const this_file: [u8] = embed "socket_loop.tests"

test "the reader that's tested is the one in README.md" {
  expect_same_as_readme("read_lines", this_file)
}
