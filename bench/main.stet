// Times the heap against plain Lists, and on the loads that are hardest for it.

import headroom { Buffer, BufferHeap }
import random

const small = [u8(7); 64]
const large = [u8(7); 4096]

fn print_time(title: Str, calls: Int, start: MonotonicTime, bytes_copied: Int?) {
  nanoseconds = F64((Clock.monotonic() - start).micros()) * 1000.0 / F64(calls)
  copies = if bytes_copied is some(count) { ", {count.with_commas()} bytes copied" } else { "" }
  Console.print("{title.pad_end(50)} {nanoseconds.to_fixed(1).pad_start(8)} ns a call{copies}")
}

// Appends 1.28 GB to buffers at random, and replaces each when it reaches a random size near
// `typical`.
fn churn_heap(title: Str, capacity: Int, live: Size, typical: Size, piece: [u8]) {
  calls = 1_280_000_000 / piece.size
  var heap = BufferHeap(capacity), rng = random.new(1)
  label = heap.label("churn")
  var buffers = List.filled_by(live, _ => (heap.open(label), rng.between(1, typical)))
  start = Clock.monotonic()
  for _ in 0..calls {
    edit entry = buffers[rng.below(live)]
    heap.append(entry.0, piece)
    entry.1 -= piece.size
    if entry.1 <= 0 {
      heap.free(entry.0)
      entry = (heap.open(label), rng.between(typical * 3 / 4, typical * 5 / 4))
    }
  }

  print_time(title, calls, start, heap.report().heap.bytes_copied)
}

fn churn_lists(title: Str, live: Size, typical: Size, piece: [u8]) {
  calls = 1_280_000_000 / piece.size
  var rng = random.new(1)
  var buffers = List.filled_by(live, _ => (List<u8>(), rng.between(1, typical)))
  start = Clock.monotonic()
  for _ in 0..calls {
    edit entry = buffers[rng.below(live)]
    entry.0.extend(piece)
    entry.1 -= piece.size
    if entry.1 <= 0 { entry = ([], rng.between(typical * 3 / 4, typical * 5 / 4)) }
  }

  print_time(title, calls, start, none)
}

// Grows buffers at random until the heap has no byte left, and frees none.
fn fill_up(title: Str, live: Size, calls: Int) {
  var heap = BufferHeap(calls * small.size), rng = random.new(1)
  label = heap.label("fill")
  buffers = List.filled_by(live, _ => heap.open(label))
  start = Clock.monotonic()
  for _ in 0..calls { heap.append(buffers[rng.below(live)], small) }
  print_time(title, calls, start, heap.report().heap.bytes_copied)
}

fn predict_after(history_size: Int) {
  var heap = BufferHeap(1000), rng = random.new(1), total = 0
  label = heap.label("predict")
  for _ in 0..history_size {
    buffer = heap.open(label)
    heap.grow(buffer, rng.between(500, 1000))
    heap.free(buffer)
  }

  calls = 20_000_000
  start = Clock.monotonic()
  for _ in 0..calls { total += heap.predict(label, rng.below(500)) }
  title = "predicting {total / calls} bytes from {history_size.with_commas()} buffers"
  print_time(title, calls, start, none)
}

fn main() {
  predict_after(10)
  predict_after(10_000_000)
  churn_lists("100 Lists of 200 KB, in 4 KB pieces", 100, 200_000, large)
  churn_heap("100 buffers of 200 KB, in 4 KB pieces", 40_000_000, 100, 200_000, large)
  churn_lists("1,000 Lists of 8 KB", 1000, 8000, small)
  churn_heap("1,000 buffers of 8 KB", 16_000_000, 1000, 8000, small)
  churn_heap("  with the heap about 70% full", 5_800_000, 1000, 8000, small)
  churn_heap("  with the heap about 90% full", 4_500_000, 1000, 8000, small)
  churn_lists("1,000 Lists of 200 B", 1000, 200, small)
  churn_heap("1,000 buffers of 200 B", 1_000_000, 1000, 200, small)
  churn_lists("1,000,000 Lists of 1 KB", 1_000_000, 1000, small)
  churn_heap("1,000,000 buffers of 1 KB", 2_000_000_000, 1_000_000, 1000, small)
  churn_heap("  with the heap about 70% full", 720_000_000, 1_000_000, 1000, small)
  fill_up("filling 64 MB to its last byte, 10 buffers", 10, 1_000_000)
  fill_up("filling 64 MB to its last byte, 1,000 buffers", 1000, 1_000_000)
  fill_up("filling 64 MB to its last byte, 10,000 buffers", 10_000, 1_000_000)
}
