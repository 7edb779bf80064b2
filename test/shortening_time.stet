// Panics if shortening slows down with the number of bytes that it keeps or drops.

import headroom { BufferHeap }

// Copying or clearing the large buffer's bytes would be a hundred times slower, so this leaves
// plenty of room for noise.
const max_slowdown = 5
const cuts = 2048

// Takes a piece off each end in turn, until the buffer is empty.
fn time_cuts(edit heap: BufferHeap, piece: Size, is_finished: Bool) -> Duration {
  buffer = heap.open(heap.label("timed"))
  heap.grow(buffer, 2 * cuts * piece)
  if is_finished { heap.finish(buffer) }

  start = Clock.monotonic()
  for left in reverse 0..cuts {
    heap.consume(buffer, piece)
    heap.truncate(buffer, 2 * left * piece)
  }

  time = Clock.monotonic() - start
  heap.free(buffer)
  time
}

fn main() {
  large_piece = 32 << 10
  var heap = BufferHeap(2 * cuts * large_piece)
  for is_finished in [false, true] {
    // Other work on the machine only adds time, so this takes the best of many short turns.
    var small_time = 1h, large_time = 1h
    for _ in 0..20 {
      small_time = min(small_time, time_cuts(edit heap, 1, is_finished))
      large_time = min(large_time, time_cuts(edit heap, large_piece, is_finished))
    }

    Console.print("{small_time} for a small buffer, and {large_time} for a large one")
    if large_time > small_time * max_slowdown { panic("shortening has slowed down") }
  }
}
