// Makes a heap of the given capacity, and puts ten bytes in it with a claim of 1 MB behind each.
// test/vast_capacity.sh runs it.

import headroom { BufferHeap }

fn main() {
  [argument] = Env.args() else { panic("give a capacity") }
  var heap = BufferHeap(argument.to_int() else panic("a capacity is a number"))
  Log.line("made the heap")

  label = heap.label("export")
  for _ in 0..4 {
    buffer = heap.open(label)
    heap.grow(buffer, 1 << 20)
    heap.free(buffer)
  }

  for _ in 0..10 { heap.append(heap.open(label), "x") }
  Log.line("stored the bytes")
}
