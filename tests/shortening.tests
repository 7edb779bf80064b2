// Examples of buffers that give bytes back.

import headroom { Buffer, BufferHeap, Options, Overreach, Shortage, Usage }
import ./helpers { counting, filled, holding, place }

test "a short read gives back the room that it didn't fill" {
  var heap = BufferHeap(1000)
  buffer = heap.open(heap.label("site"))
  heap.grow(buffer, 40)
  expect place(heap, buffer) == (0, 40, 24)

  heap.bytes(buffer).copy_from("hello" + "x".repeat(35))
  heap.truncate(buffer, 5)
  expect place(heap, buffer) == (0, 5, 59) and heap.available() == 995

  heap.grow(buffer, 3)
  expect heap.bytes(buffer) == "hello\0\0\0".bytes and place(heap, buffer) == (0, 8, 56)
  usage = Usage { bytes_copied: 0, moves: 0, idle_now: 56, idle_peak: 59, idle_mean: 46 }
  expect heap.report().heap == usage and heap.report().doubling == usage
}

test "a truncated buffer grows back, and doubling copies it only past its old capacity" {
  var heap = BufferHeap(1000)
  buffer = filled(edit heap, 200)
  expect place(heap, buffer) == (0, 200, 56)

  heap.truncate(buffer, 10)
  expect place(heap, buffer) == (0, 10, 246)

  heap.append(buffer, counting(100))
  expect place(heap, buffer) == (0, 110, 146)
  expect heap.report().heap is Usage { bytes_copied: 0, idle_now: 146, .. }
  expect heap.report().doubling is Usage { bytes_copied: 0, idle_now: 146, .. }

  heap.append(buffer, counting(147))
  expect place(heap, buffer) == (0, 257, 255) and heap.report().heap.bytes_copied == 0
  expect heap.report().doubling is Usage { bytes_copied: 110, moves: 1, .. }
}

test "another buffer can take a tail that was cut off" {
  var heap = BufferHeap(100)
  a = filled(edit heap, 100)
  heap.truncate(a, 70)
  expect place(heap, a) == (0, 70, 30)

  b = heap.open(heap.label("site"))
  expect heap.append(b, counting(31)) fails :out_of_space(Shortage { needed: 31, available: 30 })
  heap.append(b, counting(30))
  expect place(heap, b) == (70, 30, 0) and place(heap, a) == (0, 70, 0)
  expect heap.report().claim_bytes_taken == 30
}

test "a label learns a buffer's largest size, whether that came first, last or between" {
  var heap = BufferHeap(1000, Options { min_history: 1 })
  buffer = heap.open(heap.label("site"))
  for size in each([200, 20, 10], [10, 200, 20], [20, 10, 200]) {
    heap.truncate(buffer, 0)
    heap.grow(buffer, size)
  }

  if each(true, false) { heap.finish(buffer) } else { heap.free(buffer) }
  expect heap.predict(heap.label("site")) == 224 and heap.report().doubling.idle_now == 0
}

test "a buffer doesn't inherit the largest size of the one that had its slot" {
  var heap = BufferHeap(1000, Options { min_history: 1 })
  first = filled(edit heap, 200)
  heap.truncate(first, 1)
  heap.free(first)

  label = heap.label("other")
  second = heap.open(label)
  heap.truncate(second, 0)
  heap.free(second)
  expect heap.predict(label) == 64 and heap.report().doubling.idle_now == 0
}

test "a buffer can't be truncated to more than its size" {
  var heap = BufferHeap(1000)
  buffer = filled(edit heap, 10)
  report = heap.report()
  expect heap.truncate(buffer, 11) fails :too_short(Overreach { requested: 11, size: 10 })
  expect heap.truncate(buffer, 1 << 56) fails :too_short(Overreach { size: 10, .. })
  expect heap.report() == report and place(heap, buffer) == (0, 10, 54)
}

test "a parser consumes from the front, and only doubling copies what's left" {
  var heap = BufferHeap(1000)
  buffer = holding(edit heap, "abcdefghij")
  heap.consume(buffer, 4)
  expect heap.bytes(buffer) == "efghij".bytes
  expect place(heap, buffer) == (4, 6, 54) and heap.available() == 994
  expect heap.report().heap is Usage { bytes_copied: 0, idle_now: 54, .. }
  expect heap.report().doubling is Usage { bytes_copied: 6, moves: 1, idle_now: 58, .. }

  heap.consume(buffer, 6)
  expect place(heap, buffer) == (0, 0, 0) and heap.available() == 1000
  expect heap.report().claim_bytes_taken == 0 and heap.report().heap.idle_now == 0
  expect heap.report().doubling is Usage { bytes_copied: 6, moves: 1, idle_now: 64, .. }

  heap.append(buffer, "k")
  expect heap.bytes(buffer) == "k".bytes and heap.placement(buffer).claimed == 63
  expect heap.report().heap.idle_now == 63 and heap.report().doubling.idle_now == 63
}

test "a label learns the room that its buffers needed, however they were shortened" {
  var heap = BufferHeap(10_000)
  label = heap.label("site")
  for turn in 0..4 {
    buffer = heap.open(label)
    heap.grow(buffer, 600)
    match turn {
      0 => heap.truncate(buffer, 10)
      1 => heap.truncate(buffer, 0)
      2 => heap.consume(buffer, 590)
      else => heap.consume(buffer, 600)
    }

    expect heap.predict(label) == 64
    heap.free(buffer)
  }

  expect heap.predict(label) == 640
}

test "another buffer can use the room at both ends, and sees none of the old bytes" {
  var heap = BufferHeap(100)
  a = filled(edit heap, 100)
  heap.consume(a, 30)
  heap.truncate(a, 40)
  kept = copy counting(70)[30..]
  expect heap.bytes(a) == kept and place(heap, a) == (30, 40, 30)

  b = heap.open(heap.label("site"))
  heap.grow(b, 30)
  expect heap.bytes(b) == [u8(0); 30] and place(heap, b) == (0, 30, 0)
  expect heap.bytes(a) == kept and place(heap, a) == (30, 40, 30)
  expect heap.report().claim_bytes_taken == 0

  heap.grow(b, 30)
  expect heap.bytes(b) == [u8(0); 60] and heap.bytes(a) == kept and heap.available() == 0
}

test "a finished buffer can be shortened, but gains no claim and teaches no more" {
  (min_history, prediction) = each((1, 10), (2, 64))
  var heap = BufferHeap(1000, Options { min_history })
  buffer = holding(edit heap, "abcdefghij")
  heap.finish(buffer)
  heap.truncate(buffer, 6)
  heap.consume(buffer, 2)
  expect heap.bytes(buffer) == "cdef".bytes
  expect place(heap, buffer) == (2, 4, 0) and heap.available() == 996
  expect heap.report().heap.idle_now == 0
  expect heap.report().doubling is Usage { bytes_copied: 4, moves: 1, idle_now: 0, .. }
  expect heap.append(buffer, "k") fails :finished

  heap.free(buffer)
  expect heap.predict(heap.label("site")) == prediction
}

test "shortening by too much changes nothing, and by nothing is a moment in the report" {
  var heap = BufferHeap(1000)
  buffer = filled(edit heap, 10)
  report = heap.report()
  expect heap.truncate(buffer, 11) fails :too_short(Overreach { requested: 11, size: 10 })
  expect heap.consume(buffer, 11) fails :too_short(Overreach { requested: 11, size: 10 })
  expect heap.consume(buffer, 1 << 56) fails :too_short(Overreach { size: 10, .. })
  expect heap.report() == report

  heap.truncate(buffer, 10)
  heap.consume(buffer, 0)
  expect place(heap, buffer) == (0, 10, 54)
  expect heap.report().heap.moves == 0 and heap.report().doubling.moves == 0

  heap.free(buffer)
  expect heap.report().heap.idle_mean == 40 and heap.report().doubling.idle_mean == 40
  expect heap.truncate(buffer, 0) fails :freed
  expect heap.consume(buffer, 11) fails :freed
}

test "an emptied buffer gets the prediction for its new size, and not for its largest" {
  var heap = BufferHeap(1000)
  buffer = filled(edit heap, 200)
  heap.consume(buffer, 200)
  heap.append(buffer, "k")
  expect place(heap, buffer) == (0, 1, 63) and heap.report().doubling.idle_now == 255
}

test "a buffer that has had bytes consumed gets room for half as much again, and its heir doesn't" {
  var heap = BufferHeap(1000)
  log = filled(edit heap, 64)
  _ = holding(edit heap, "x")
  heap.consume(log, 4)
  heap.append(log, "line")
  expect place(heap, log) == (128, 64, 30)

  heap.free(log)
  heir = filled(edit heap, 100)
  heap.consume(heir, 0)
  heap.append(heir, counting(156))
  expect place(heap, heir) == (128, 256, 0)
}

// Grows an empty buffer to 64 bytes, puts another behind it, and then makes it move.
fn refill_and_move(edit heap: BufferHeap, buffer: Buffer) {
  heap.grow(buffer, 64)
  behind = filled(edit heap, 1)
  heap.grow(buffer, 60)
  expect place(heap, behind) == (64, 1, 63)
}

test "a buffer that was consumed to nothing is still due the extra room" {
  var heap = BufferHeap(1000)
  buffer = filled(edit heap, 10)
  heap.consume(buffer, 10)
  refill_and_move(edit heap, buffer)
  expect place(heap, buffer) == (128, 124, 32)
}

test "truncating earns no extra room, and nor does a refused consume" {
  var heap = BufferHeap(1000)
  buffer = filled(edit heap, 10)
  if each(false, true) { expect heap.consume(buffer, 11) fails :too_short(_) }
  heap.truncate(buffer, 0)
  refill_and_move(edit heap, buffer)
  expect place(heap, buffer) == (128, 124, 4)
}
