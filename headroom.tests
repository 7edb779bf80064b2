import random

fn BufferHeap.filled(edit self, label: Label, size: Size) -> Buffer {
  buffer = @open(label)
  @grow(buffer, size)
  buffer
}

fn BufferHeap.trained(edit self, name: Str, size: Size) -> Label {
  label = @label(name)
  for _ in 0..4 { @free(@filled(label, size)) }
  label
}

test "each label learns its own size, and a new one gets the default" {
  var heap = BufferHeap.new(10_000)
  large = heap.trained("large", 1024)
  small = heap.trained("small", 16)
  expect heap.label("large") == large and large != small

  expect heap.placement(heap.filled(large, 1)).claimed == 1023
  expect heap.placement(heap.filled(small, 1)).claimed == 15
  expect heap.placement(heap.filled(heap.label("new"), 1)).claimed == 63
}

test "a label with too little history doubles from the default size" {
  var heap = BufferHeap.new(10_000, Options { default_size: 16, min_history: 5 })
  buffer = heap.filled(heap.trained("reply", 1024), 1)
  expect heap.placement(buffer).claimed == 15

  heap.grow(buffer, 16)
  expect heap.placement(buffer).claimed == 15
}

test "a buffer reaches its learned size without moving, though another is behind it" {
  var heap = BufferHeap.new(10_000)
  label = heap.trained("reply", 1000)
  first = heap.filled(label, 10)
  _ = heap.filled(label, 10)
  for _ in 0..99 { heap.append(first, "0123456789") }
  expect heap.placement(first) == Placement { offset: 0, size: 1000, claimed: 24 }
}

test "finishing gives up the claim, and teaches the label just once" {
  var heap = BufferHeap.new(10_000)
  label = heap.label("page")
  for _ in 0..3 {
    buffer = heap.filled(label, 300)
    heap.finish(buffer)
    heap.finish(buffer)
    expect heap.placement(buffer).claimed == 0
    expect heap.append(buffer, "x") fails :finished
    heap.free(buffer)
  }

  expect heap.predict(label) == 64
  heap.finish(heap.filled(label, 300))
  expect heap.predict(label) == 320
}

test "an empty buffer takes no space, and teaches nothing" {
  var heap = BufferHeap.new(0)
  label = heap.trained("unused", 0)
  buffer = heap.open(label)
  heap.append(buffer, "")
  expect heap.bytes(buffer).is_empty() and heap.predict(label, 0) == 64
  expect heap.append(buffer, "x") fails :out_of_space(Shortage { needed: 1, available: 0 })
}

test "a refusal says how much is left, and that much is then accepted" {
  var heap = BufferHeap.new(100)
  buffer = heap.filled(heap.label("a"), 30)
  _ = heap.filled(heap.label("b"), 30)
  needed = each(41, 1 << 56)
  expect heap.grow(buffer, needed) fails :out_of_space(Shortage { available: 40, .. })
  heap.grow(buffer, 40)
  expect heap.available() == 0
}

test "a freed buffer can't reach the one that takes its place" {
  var heap = BufferHeap.new(100)
  stale = heap.filled(heap.label("a"), 4)
  heap.free(stale)
  fresh = heap.open(heap.label("a"))
  heap.append(fresh, "mine")

  expect heap.append(stale, "x") fails :freed
  expect heap.grow(stale, 1) fails :freed
  expect heap.truncate(stale, 0) fails :freed
  expect heap.consume(stale, 1) fails :freed
  expect heap.bytes(stale) fails :freed
  expect heap.placement(stale) fails :freed
  expect heap.finish(stale) fails :freed
  expect heap.free(stale) fails :freed
  expect heap.bytes(fresh) == "mine".bytes
}

// Freeing such a handle used to list its slot as vacant twice, so that two buffers then shared it.
test "another heap's buffer can't reach a slot that's vacant here" {
  var heap = BufferHeap.new(100)
  label = heap.label("a")
  heap.free(heap.filled(label, 4))
  var other = copy heap
  stray = other.open(label)

  expect heap.append(stray, "x") fails :freed
  expect heap.free(stray) fails :freed
  expect heap.open(label) != heap.open(label)
}

test "growing never shows what another buffer left behind" {
  var heap = BufferHeap.new(8)
  secret = heap.open(heap.label("a"))
  heap.append(secret, "password")
  heap.free(secret)
  expect heap.bytes(heap.filled(heap.label("b"), 8)).all(byte => byte == 0)
}

// Each size is tried on the short path if it can take that, within a claim, and past one.
test "growth of any size overwrites what another buffer left behind" {
  count = each(1, 255, 257, 4097, 65_534, 65_535, 65_536, 70_000, 1 << 20, 5 << 20)
  var heap = BufferHeap.new(count + 1, Options { default_size: each(1, 8 << 20) })
  label = heap.label("a")
  secret = heap.open(label)
  heap.append(secret, List.filled(count + 1, u8('s')))
  heap.free(secret)

  buffer = heap.filled(label, 1)
  heap.grow(buffer, count)
  expect heap.bytes(buffer) == List.filled(count + 1, u8(0))
}

test "a buffer can be edited in place, and appended to itself" {
  var heap = BufferHeap.new(100, Options { default_size: 4 })
  buffer = heap.filled(heap.label("a"), 4)
  _ = heap.filled(heap.label("b"), 1)
  heap.bytes(buffer).copy_from("echo")
  heap.append(buffer, copy heap.bytes(buffer))
  expect heap.bytes(buffer) == "echoecho".bytes and heap.placement(buffer).offset > 0
}

test "a problem explains itself" {
  shortage = Problem.out_of_space(Shortage { needed: 9, available: 2 })
  expect "{shortage}" == "the heap needs 9 bytes, but has 2 left"
  expect "{Problem.finished}" == "the buffer is finished, so it can't grow"
  expect "{Problem.freed}" == "the buffer has been freed"
  overreach = Problem.too_short(Overreach { requested: 11, size: 10 })
  expect "{overreach}" == "the call asks for 11 bytes, but the buffer has 10"
}

test "a new heap has nothing to report" {
  nothing = Usage { bytes_copied: 0, moves: 0, idle_now: 0, idle_peak: 0, idle_mean: 0 }
  expect BufferHeap.new(10).report()
    == Report { heap: nothing, doubling: nothing, claim_bytes_taken: 0 }
}

test "the report compares the heap with doubling" {
  var heap = BufferHeap.new(10_000, Options { min_history: 1 })
  label = heap.label("reply")
  heap.free(heap.filled(label, 1280))

  // Doubling goes through capacities of 512, 1024 and 2048, and copies 400 and then 800 bytes.
  buffer = heap.open(label)
  for _ in 0..3 { heap.grow(buffer, 400) }

  // The heap's idle bytes were 768, 0, 880, 480 and 80, and doubling's 768, 0, 112, 224 and 848.
  expect "{heap.report()}" == """
                           this heap  doubling
    bytes copied                   0     1,200
    moves                          0         2
    bytes idle now                80       848
    bytes idle at peak           880       848
    bytes idle on average        441       390
    claimed bytes taken            0         -
    """

  heap.finish(buffer)
  expect heap.report().heap.idle_now == 0 and heap.report().doubling.idle_now == 0
}

// Doubling's idle bytes used to overflow here, and panic in the middle of an append.
test "a total that's too large for the report doesn't stop the heap" {
  var heap = BufferHeap.new(40_000, Options { default_size: 1 << 48 })
  label = heap.label("vast")
  buffers = List.filled_by(40_000, _ => heap.filled(label, 1))
  expect heap.report().doubling.idle_now == Int.max_value()

  for buffer in buffers[1..] { heap.free(buffer) }
  expect heap.report().doubling.idle_now == (1 << 48) - 1
  expect heap.report().doubling.idle_peak == Int.max_value()
}

// When slides packed their neighbors tight, this copied each byte over 60 times.
test "a heap that stays about 90% full doesn't thrash" {
  var heap = BufferHeap.new(900_000), rng = random.new(1)
  label = heap.label("reply")
  var buffers = List.filled_by(200, _ => (heap.open(label), rng.between(1, 125)))
  for _ in 0..100_000 {
    at = rng.below(buffers.size)
    heap.grow(buffers[at].0, 64)
    buffers[at].1 -= 1
    if buffers[at].1 == 0 {
      heap.free(buffers[at].0)
      buffers[at] = (heap.open(label), rng.between(90, 150))
    }
  }

  expect heap.report().heap.bytes_copied < 20 * 64 * 100_000
}
