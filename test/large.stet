// Runs the heap at sizes that the other tests are too slow for, and panics if a byte is lost.

import headroom { BufferHeap, Options, Placement }
import random

// Each buffer holds its own number, over and over.
fn fill_with_a_million_buffers() {
  count = 1_000_000
  appends = 8 * count
  var heap = BufferHeap(4 * appends + 4 * appends / 5), rng = random.new(1)
  label = heap.label("small")
  buffers = List.filled_by(count, _ => heap.open(label))
  for _ in 0..appends {
    number = rng.below(count)
    heap.append(buffers[number], u32(number).le_bytes())
  }

  // This takes every claim that's left, and slides nearly every buffer.
  rest = heap.open(heap.label("rest"))
  heap.grow(rest, heap.available())

  var total = 0
  for number, buffer in buffers {
    bytes = heap.bytes(buffer)
    total += bytes.size
    if bytes.chunks(4).any(chunk => chunk != u32(number).le_bytes()) {
      panic("buffer {number} is damaged")
    }
  }

  if total != 4 * appends { panic("bytes were lost") }
}

// The heap is full, so the last buffer has only the bytes that the others gave back.
fn shorten_a_million_buffers() {
  count = 1_000_000
  var heap = BufferHeap(8 * count, Options { default_size: 8 })
  label = heap.label("small")
  buffers = List.filled_by(count, _ => heap.open(label))
  for number, buffer in buffers {
    heap.append(buffer, concat(["<<", u32(number).le_bytes(), ">>"]))
  }

  for buffer in buffers {
    heap.consume(buffer, 2)
    heap.truncate(buffer, 4)
  }

  rest = heap.open(label)
  heap.grow(rest, 4 * count)
  if heap.bytes(rest).any(byte => byte != 0) { panic("bytes that were given back can be read") }
  for number, buffer in buffers {
    if heap.bytes(buffer) != u32(number).le_bytes() { panic("buffer {number} is damaged") }
  }
}

// Half of the buffers get the right hint, and the heap has just the room for those. The rest then
// ask for the most that a hint can, and have to live on what the first half hasn't used.
fn hint_a_million_buffers() {
  count = 1_000_000
  var heap = BufferHeap(8 * count)
  label = heap.label("small")
  buffers = List.filled_by(count, _ => heap.open(label))
  for number, buffer in buffers {
    heap.hint(buffer, if number < count / 2 { 16 } else { 1 << 48 })
  }

  if heap.report() != BufferHeap(0).report() { panic("a hint alone showed in the report") }
  for number, buffer in buffers {
    heap.append(buffer, u32(number).le_bytes())
    if number < count / 2 and heap.placement(buffer).claimed != 12 {
      panic("buffer {number} wasn't given its hint")
    }
  }

  for number, buffer in buffers {
    if heap.bytes(buffer) != u32(number).le_bytes() { panic("buffer {number} is damaged") }
  }
}

// Claims aren't written to, so this needs only a few pages of real memory.
fn place_beyond_four_gigabytes() {
  var heap = BufferHeap((1 << 32) + 100, Options { default_size: 1 << 32 })
  label = heap.label("huge")
  heap.append(heap.open(label), "near")
  far = heap.open(label)
  heap.append(far, "far")
  if heap.placement(far).offset != 1 << 32 {
    panic("the second buffer is in the first one's claim")
  }

  heap.append(far, "far...")
  heap.consume(far, 3)
  heap.truncate(far, 3)
  if heap.placement(far).offset != (1 << 32) + 3 { panic("the second buffer moved as it shrank") }

  heap.grow(far, 200)
  if heap.bytes(far)[..3] != "far".bytes { panic("the second buffer was damaged as it moved") }
}

fn hint_beyond_four_gigabytes() {
  var heap = BufferHeap((1 << 32) + 200)
  label = heap.label("huge")
  [body, other] = [heap.open(label), heap.open(label)]
  for buffer in [body, other] { heap.grow(buffer, 64) }
  heap.hint(body, (1 << 32) + 1)
  heap.append(body, "x")
  if heap.placement(body) != Placement { offset: 128, size: 65, claimed: (1 << 32) - 64 } {
    panic("the body wasn't given its hint")
  }
}

fn main() {
  fill_with_a_million_buffers()
  shorten_a_million_buffers()
  hint_a_million_buffers()
  place_beyond_four_gigabytes()
  hint_beyond_four_gigabytes()
}
