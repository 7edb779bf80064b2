// Panics if a prediction slows down as a heap gains history, labels or buffers.

import headroom { BufferHeap, Label }

// A cost that grew with any of those would make the large heap hundreds of times slower, so this
// leaves plenty of room for noise.
const max_slowdown = 3

// Makes this many labels and live buffers, and frees this many buffers under the last label.
fn trained_heap(labels: Size, history: Size) -> (BufferHeap, Label) {
  var heap = BufferHeap(64 << 20)
  for number in 0..labels { heap.grow(heap.open(heap.label("site {number}")), 1) }
  label = heap.label("timed")
  for number in 0..history {
    buffer = heap.open(label)
    heap.grow(buffer, 600 + number % 10 * 40)
    heap.free(buffer)
  }

  (heap, label)
}

// Asks about sizes that the history covers, and about some that get the default.
fn time_predictions(heap: BufferHeap, label: Label) -> Duration {
  start = Clock.monotonic()
  for call in 0..20_000 {
    size = call % 2000
    if heap.predict(label, size) < max(size, 600) { panic("the history was ignored") }
  }

  Clock.monotonic() - start
}

fn main() {
  (small, small_label) = trained_heap(0, 10)
  (large, large_label) = trained_heap(100_000, 1_000_000)

  // Other work on the machine only adds time, so this takes the best of many short turns.
  var small_time = 1h, large_time = 1h
  for _ in 0..50 {
    small_time = min(small_time, time_predictions(small, small_label))
    large_time = min(large_time, time_predictions(large, large_label))
  }

  Console.print("{small_time} in a small heap, and {large_time} in a large one")
  if large_time > small_time * max_slowdown { panic("predictions have slowed down") }
}
