// Panics if an append within a claim takes about as long as copying the heap's other buffers. Such
// a copy needn't change any offset or show in the report, so only a clock can see it.

import headroom { BufferHeap, Options }

const held = 48 << 20
const room = 128 << 20
const piece = [u8(7); 4096]
const appends = held / piece.size

// Times each append of a buffer that lies behind two others and their claims. Other work on the
// machine only adds time, so this keeps each one's best.
fn time_appends(edit best_times: [Duration]) {
  var heap = BufferHeap(3 * room, Options { default_size: room })
  label = heap.label("export")
  [freed, kept, growing] = [heap.open(label), heap.open(label), heap.open(label)]
  for buffer in [freed, kept] { heap.append(buffer, List.filled(held, u8(1))) }
  heap.append(growing, "x")
  heap.free(freed)
  if heap.placement(growing).claimed < held { panic("the appends wouldn't be within the claim") }

  for edit best in best_times {
    start = Clock.monotonic()
    heap.append(growing, piece)
    best = min(best, Clock.monotonic() - start)
  }
}

fn main() {
  var times = List.filled(appends, 1h)
  for _ in 0..5 { time_appends(edit times) }

  // Between them, the appends write as many bytes as the other buffer holds.
  var total = 0s, slowest = 0s
  for time in times { (total, slowest) = (total + time, max(slowest, time)) }
  Console.print("{appends} appends took {total}, and the slowest took {slowest}")
  if slowest * 5 > total { panic("one append within a claim did the work of thousands") }
}
