// Runs the reader of a body that README.md shows.

import headroom { Buffer, BufferHeap, ByteCount, Placement }
import random
import ./helpers { counting, expect_same_as_readme, opened, place }

// `declared` is the length as the header gave it. `receive` returns at most the number of bytes
// that it's asked for, and no bytes at the end. This returns whether the whole body came.
fn read_body(
  edit heap: BufferHeap,
  body: Buffer,
  declared: Str,
  receive: fn(Size) -> List<u8>,
) -> Bool {
  length = ByteCount.of(declared.to_int() else return false) else return false
  heap.hint(body, length)  // This claims nothing until the first byte comes.
  while heap.bytes(body).size < length {
    piece = receive(length - heap.bytes(body).size)
    if piece.is_empty() { return false }
    heap.append(body, piece)
  }

  true
}

test "a body arrives whole and ends with no room to spare" (seed: u64) {
  var rng = random.new(seed), heap = BufferHeap(100_000), at = 0
  sent = rng.bytes(rng.between(1, 50_000))
  label = heap.label("body")
  body = heap.open(label)
  is_whole = read_body(edit heap, body, "{sent.size}", most => {
    count = rng.between(1, min(most, 4096))
    at += count
    copy sent[at - count..at]
  })

  expect is_whole and heap.bytes(body) == sent and heap.report().heap.moves == 0
  expect heap.placement(body) == Placement { offset: 0, size: sent.size, claimed: 0 }
}

test "a client that sends nothing costs nothing, whatever it declares" {
  var heap = BufferHeap(1000)
  body = heap.open(heap.label("body"))
  declared = each("500", "{1 << 48}", "{(1 << 48) + 1}", "-1", "many")
  expect not read_body(edit heap, body, declared, _ => [])
  expect heap.report() == BufferHeap(1000).report()
}

test "a body that ends early keeps what came, and an empty one needs no read" {
  var heap = BufferHeap(1000), pieces: List<List<u8>> = [counting(4)]
  body = opened(edit heap)
  expect not read_body(edit heap, body, "10", _ => pieces.pop() else [])
  expect heap.bytes(body) == counting(4) and place(heap, body) == (0, 4, 6)

  empty = opened(edit heap)
  expect read_body(edit heap, empty, "0", _ => panic("there's nothing to read"))
  expect place(heap, empty) == (0, 0, 0)
}

const this_file: [u8] = embed "known_length.tests"

test "the reader that's tested is the one in README.md" {
  expect_same_as_readme("read_body", this_file)
}
