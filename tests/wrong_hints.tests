// Makes the same calls on two heaps, and gives just one of them hints, which are mostly wrong.

import headroom { Buffer, BufferHeap, Options }
import random

// Makes one call at random, and says all that it showed which a hint mustn't change.
fn any_call(edit heap: BufferHeap, edit buffers: List<Buffer>, edit rng: random.Rng) -> Text {
  (at, label) = (rng.below(buffers.size), heap.label("site {rng.below(2)}"))
  (buffer, count) = (buffers[at], rng.below(if rng.chance(0.3) { 200 } else { 8 }))
  var problem = ""
  match rng.below(12) {
    0 | 1 => heap.free(replace(edit buffers[at], heap.open(label)))
    2 => heap.finish(buffer)
    3 => heap.truncate(buffer, count)
    4 => heap.consume(buffer, count)
    else => heap.append(buffer, rng.bytes(count))
  } catch e {
    problem = "{e}"
  }

  predictions = [1, 30, 100, 300, 1000].map(size => heap.predict(label, size))
  "{problem} {heap.report().doubling} {predictions} {heap.available()}"
}

test "hints change no byte, refusal or prediction, and nothing in the doubling column" (seed: u64) {
  var rng = random.new(seed)
  var hinted = BufferHeap(rng.below(4000), Options { default_size: 16, min_history: 2 })
  var buffers = List.filled_by(10, _ => hinted.open(hinted.label("site 0")))
  var unhinted = copy hinted, twins = copy buffers
  for _ in 0..300 {
    if rng.chance(0.3) {
      size = rng.below(1 << if rng.chance(0.9) { 9 } else { rng.between(0, 48) })
      hinted.hint(buffers[rng.below(10)], size) catch :finished {}
    }

    var same_rng = copy rng
    expect any_call(edit hinted, edit buffers, edit rng)
      == any_call(edit unhinted, edit twins, edit same_rng)
  }

  for at, buffer in buffers { expect hinted.bytes(buffer) == unhinted.bytes(twins[at]) }
}
