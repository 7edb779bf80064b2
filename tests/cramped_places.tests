// Examples of when a buffer moves to a place that leaves it little room.

import headroom { Buffer, BufferHeap, Usage }
import ./helpers { filled, place }

// Lays out a hole of 10 bytes, a full buffer of 64 and a finished one, and returns the two buffers.
fn hemmed_in(edit heap: BufferHeap, finished_size: Size) -> (Buffer, Buffer) {
  a = filled(edit heap, 10)
  heap.finish(a)
  b = filled(edit heap, 64)
  c = filled(edit heap, finished_size)
  heap.finish(c)
  heap.free(a)
  (b, c)
}

test "a cramped place of its own beats a tighter hole" {
  var heap = BufferHeap(200)
  (b, c) = hemmed_in(edit heap, 61)

  // The last hole holds just 65 bytes, and b's own place 74.
  heap.grow(b, 1)
  expect place(heap, b) == (0, 65, 9) and place(heap, c) == (74, 61, 0)
  expect heap.report().heap is Usage { bytes_copied: 64, moves: 1, .. }
}

test "a heap that's exactly three-quarters full isn't crowded" {
  var heap = BufferHeap(100)
  (b, c) = hemmed_in(edit heap, 11)
  heap.grow(b, 1)
  expect place(heap, b) == (10, 65, 14) and place(heap, c) == (89, 11, 0)
  expect heap.report().heap.bytes_copied == 11
}

test "a heap that's a byte fuller is crowded, so a cramped place of its own will do" {
  var heap = BufferHeap(100)
  (b, c) = hemmed_in(edit heap, 12)
  heap.grow(b, 1)
  expect place(heap, b) == (0, 65, 9) and place(heap, c) == (74, 12, 0)
  expect heap.report().heap.bytes_copied == 64
}
