// Examples of buffers whose size is known in advance.

import headroom { Buffer, BufferHeap, Shortage, Usage }
import ./helpers { counting, filled, opened, place }

// Appends `count` bytes, and returns the new placement.
fn appended(edit heap: BufferHeap, buffer: Buffer, count: Size) -> (Int, Int, Int) {
  heap.append(buffer, counting(count))
  place(heap, buffer)
}

test "a body of known length is never copied" {
  var heap = BufferHeap(10_000)
  a = opened(edit heap)
  heap.hint(a, 1000)
  expect place(heap, a) == (0, 0, 0) and heap.report() == BufferHeap(10_000).report()

  expect appended(edit heap, a, 100) == (0, 100, 900)
  b = filled(edit heap, 10)
  expect place(heap, b) == (1000, 10, 54)
  expect appended(edit heap, a, 900) == (0, 1000, 0)
  expect heap.report().heap is Usage { bytes_copied: 0, idle_now: 54, .. }
  expect heap.report().doubling is Usage { bytes_copied: 100, moves: 1, idle_now: 78, .. }
}

test "a length that comes in a header costs one copy of the header" {
  var heap = BufferHeap(10_000)
  a = filled(edit heap, 60)
  b = filled(edit heap, 10)
  report = heap.report()
  heap.hint(a, 1000)
  expect place(heap, a) == (0, 60, 4) and place(heap, b) == (64, 10, 54)
  expect heap.report() == report

  expect appended(edit heap, a, 10) == (128, 70, 930)
  expect appended(edit heap, a, 930) == (128, 1000, 0)
  expect heap.bytes(a) == counting(60) + counting(10) + counting(930)
  expect heap.report().heap is Usage { bytes_copied: 60, moves: 1, .. }
}

test "a hint ends once it's reached, even by small steps, and shortening doesn't bring it back" {
  var heap = BufferHeap(10_000)
  a = opened(edit heap)
  heap.hint(a, 100)
  step = each(100, 1)
  for _ in 0..100 / step { heap.grow(a, step) }
  expect place(heap, a) == (0, 100, 0)

  if each(true, false) {
    expect appended(edit heap, a, 1) == (0, 101, 27)
  } else {
    heap.truncate(a, 0)
    expect appended(edit heap, a, 1) == (0, 1, 63)
  }
}

test "growth beyond a hint ignores it, and ends it" {
  var heap = BufferHeap(10_000)
  a = opened(edit heap)
  heap.hint(a, 100)
  expect appended(edit heap, a, 150) == (0, 150, 106)

  heap.consume(a, 150)
  expect appended(edit heap, a, 1) == (0, 1, 63)
}

test "a hint that's no more than the size removes the old one" {
  var heap = BufferHeap(10_000)
  a = opened(edit heap)
  heap.hint(a, 500)
  heap.hint(a, 0)
  expect appended(edit heap, a, 10) == (0, 10, 54)

  heap.hint(a, 500)
  heap.hint(a, each(9, 10))
  heap.truncate(a, 0)
  expect appended(edit heap, a, 5) == (0, 5, 59)
}

test "removing a hint leaves the claim that it gave" {
  var heap = BufferHeap(1000)
  a = opened(edit heap)
  heap.hint(a, 500)
  heap.grow(a, 10)
  heap.hint(a, 0)
  expect appended(edit heap, a, 10) == (0, 20, 480)

  heap.truncate(a, 0)
  expect appended(edit heap, a, 1) == (0, 1, 63)
}

test "a label learns real sizes and not hints, and the next buffer inherits no hint" {
  var heap = BufferHeap(10_000)
  for _ in 0..4 {
    buffer = opened(edit heap)
    heap.hint(buffer, 5000)
    heap.grow(buffer, 600)
    expect heap.predict(heap.label("site")) == 64
    heap.free(buffer)
  }

  expect heap.predict(heap.label("site")) == 640
  fifth = filled(edit heap, 1)
  expect place(heap, fifth) == (0, 1, 639)
}

test "a hint that no hole holds gets the largest, and outlasts a refusal" {
  var heap = BufferHeap(1000)
  a = filled(edit heap, 10)
  b = opened(edit heap)
  heap.hint(b, each(5000, 1 << 48))
  expect heap.append(b, counting(991)) fails :out_of_space(Shortage { needed: 991, available: 990 })
  expect appended(edit heap, b, 10) == (64, 10, 926) and place(heap, a) == (0, 10, 54)
}

test "a hint outlasts shortening, and fails once the buffer is finished or freed" {
  var heap = BufferHeap(10_000)
  a = opened(edit heap)
  heap.hint(a, 1000)
  heap.append(a, counting(10))
  heap.consume(a, 10)
  expect place(heap, a) == (0, 0, 0)
  expect appended(edit heap, a, 10) == (0, 10, 990)

  size = each(0, 500)
  heap.finish(a)
  expect heap.hint(a, size) fails :finished
  expect place(heap, a) == (0, 10, 0)

  heap.free(a)
  expect heap.hint(a, size) fails :freed
}

test "a freed handle can't change the hint of the buffer that has its slot" {
  var heap = BufferHeap(10_000)
  freed = opened(edit heap)
  heap.free(freed)
  a = opened(edit heap)
  heap.hint(a, 200)
  expect heap.hint(freed, each(0, 500)) fails :freed
  expect appended(edit heap, a, 10) == (0, 10, 190)
}

test "a new hint shortens or lengthens the claim at the next growth, and nothing is taken" {
  var heap = BufferHeap(10_000)
  a = filled(edit heap, 300)
  heap.hint(a, 400)
  expect place(heap, a) == (0, 300, 212)
  expect appended(edit heap, a, 10) == (0, 310, 90) and heap.report().heap.idle_now == 90

  heap.hint(a, 2000)
  expect appended(edit heap, a, 100) == (0, 410, 1590)
  expect heap.report().heap is Usage { bytes_copied: 0, idle_now: 1590, idle_peak: 1590, .. }
  expect heap.report().claim_bytes_taken == 0
}

test "a hint waits through growth of no bytes, and through shortening" {
  var heap = BufferHeap(10_000)
  a = filled(edit heap, 10)
  heap.hint(a, 500)
  expect appended(edit heap, a, 0) == (0, 10, 54)

  heap.consume(a, 2)
  expect place(heap, a) == (2, 8, 54)
  expect appended(edit heap, a, 1) == (2, 9, 491)

  // It isn't given again until the claim is outgrown.
  heap.consume(a, 8)
  expect appended(edit heap, a, 491) == (10, 492, 0)
  expect appended(edit heap, a, 1) == (10, 493, 7)
}

test "growth within a claim that reaches a new hint gets no more, and beyond it ignores it" {
  var heap = BufferHeap(10_000)
  a = filled(edit heap, 10)
  heap.hint(a, 20)
  (count, claimed) = each((9, 1), (10, 0), (11, 43))
  expect appended(edit heap, a, count) == (0, 10 + count, claimed)
}

test "a new hint doesn't move a buffer that grows within its claim" {
  var heap = BufferHeap(10_000)
  a = filled(edit heap, 60)
  b = filled(edit heap, 10)
  heap.hint(a, 1000)
  expect appended(edit heap, a, 2) == (0, 62, 2) and heap.report().heap.moves == 0
  expect appended(edit heap, a, 3) == (128, 65, 935) and place(heap, b) == (64, 10, 54)
}

test "growth within a claim leaves it as it is, if the heap is a byte too small for the hint" {
  var heap = BufferHeap(1000)
  a = filled(edit heap, 10)
  (size, claimed) = each((1000, 980), (1001, 44))
  heap.hint(a, size)
  expect appended(edit heap, a, 10) == (0, 20, claimed)
}

test "a hinted buffer moves while it's small, though it could have grown in place" {
  var heap = BufferHeap(10_000)
  [a, b, c] = [filled(edit heap, 64), filled(edit heap, 64), filled(edit heap, 64)]
  heap.free(b)
  (size, placement, moves) = each((1000, (192, 65, 935), 1), (0, (0, 65, 63), 0))
  heap.hint(a, size)
  expect appended(edit heap, a, 1) == placement and place(heap, c) == (128, 64, 0)
  expect heap.report().heap.bytes_copied == 64 * moves and heap.report().heap.moves == moves
  expect heap.bytes(a) == counting(64) + counting(1)
}

test "a hinted buffer stays if the hint fits there, or if no hole holds it all" {
  var heap = BufferHeap(1000)
  [a, b, _] = [filled(edit heap, 64), filled(edit heap, 64), filled(edit heap, 64)]
  heap.free(b)
  (size, placement) =
    each((128, (0, 65, 63)), (129, (192, 65, 64)), (808, (192, 65, 743)), (809, (0, 65, 63)))
  heap.hint(a, size)
  expect appended(edit heap, a, 1) == placement
}

test "a hole that holds a hint can include the buffer's own place" {
  var heap = BufferHeap(200)
  [a, b] = [filled(edit heap, 64), filled(edit heap, 64)]
  heap.free(a)
  (size, placement) = each((200, (0, 65, 135)), (201, (64, 65, 71)))
  heap.hint(b, size)
  expect appended(edit heap, b, 1) == placement and heap.bytes(b) == counting(64) + counting(1)
}

test "a hint takes nobody's claim just to have its room" {
  var heap = BufferHeap(1000)
  [a, b] = [opened(edit heap), opened(edit heap)]
  heap.hint(a, 900)
  heap.hint(b, 500)
  expect appended(edit heap, a, 1) == (0, 1, 899) and appended(edit heap, b, 1) == (900, 1, 99)
  expect heap.report().claim_bytes_taken == 0
}

test "a hint that was too large for the heap's holes is tried again when the claim is outgrown" {
  var heap = BufferHeap(1000)
  [a, b] = [opened(edit heap), opened(edit heap)]
  heap.hint(a, 900)
  heap.hint(b, 500)
  for buffer in [a, b] { heap.grow(buffer, 1) }
  heap.free(a)
  expect appended(edit heap, b, 99) == (900, 100, 0)
  expect appended(edit heap, b, 1) == (0, 101, 399)
}

test "a buffer that has had bytes consumed gets more than a close hint, if it has to move" {
  var heap = BufferHeap(1000)
  [log, _] = [filled(edit heap, 64), filled(edit heap, 1)]
  heap.consume(log, 4)
  (size, claimed) = each((65, 30), (200, 136))
  heap.hint(log, size)
  expect appended(edit heap, log, 4) == (128, 64, claimed)
}
