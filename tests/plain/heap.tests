// A plain model of the heap, which follows all of today's rules, but has no proofs and isn't tuned
// for speed. tests/same_answers.tests compares the two. Change what it does only when a rule
// changes, and share no code with the real heap.

import ./arena { Arena }
import ./history { History }
import ./size_class
import ./usage { Doubling, IdleMeter }

// A number of bytes, up to 2^48.
pub type ByteCount = size_class.ByteCount

pub type Options = history.Options
pub type DefaultSize = history.DefaultSize
pub type MinHistory = history.MinHistory
pub type Percentile = history.Percentile

pub type Report = usage.Report
pub type Usage = usage.Usage

// Stands for a call site. Use it only with the heap that it came from.
pub type Label { index: u32 }

// Refers to a buffer, wherever that has moved. Use it only with the heap that it came from.
pub type Buffer { id: u32, label: Label, generation: Int }

Label is Equal
Buffer is Equal

// Where a buffer's bytes are, and how many more are claimed behind them. All three are 0 while it's
// empty.
pub data Placement { offset: Size, size: Size, claimed: Size }

pub type Problem = out_of_space(Shortage) | finished | freed | too_short(Overreach)
pub data Shortage { needed: Size, available: Size }
pub data Overreach { requested: Size, size: Size }

Problem is Shown {
  fn text(self) -> Text {
    match self {
      :out_of_space(short) => "the heap needs {short.needed} bytes, but has {short.available} left"
      :finished => "the buffer is finished, so it can't grow"
      :freed => "the buffer has been freed"
      :too_short(over) => "the call asks for {over.requested} bytes, but the buffer has {over.size}"
    }
  }
}

pub type BufferHeap {
  options: Options,
  arena: Arena,
  labels: Map<Text, Label> = Map(),
  histories: List<History> = [],
  // The largest size that each unfinished buffer has grown to, by its id.
  largest_sizes: Map<u32, ByteCount> = Map(),
  // The hints that are in force, and the buffers that haven't grown since they were given one.
  hints: Map<Buffer, ByteCount> = Map(),
  newly_hinted: Set<Buffer> = Set(),
  doubling: Doubling,
  heap_idle: IdleMeter = IdleMeter(),
  doubling_idle: IdleMeter = IdleMeter(),
}

pub fn BufferHeap.new(capacity: ByteCount, options: Options = Options {}) -> BufferHeap {
  BufferHeap { options, arena: Arena(capacity), doubling: Doubling(options.default_size) }
}

// Returns the label with this name, which is created on first use and kept for the heap's life.
pub fn BufferHeap.label(edit self, name: Str) -> Label {
  if @labels.get(name) is some(known) { return known }
  label = Label { index: u32(@histories.size) }
  @labels[name] = label
  @histories.push(History.new())
  label
}

// Returns the size that a label's buffer is expected to peak at, once it has reached `size` bytes.
pub fn BufferHeap.predict(self, label: Label, size: ByteCount = 1) -> ByteCount {
  @histories[label.index].predict(max(size, 1), @options)
}

// How many more bytes the buffers can hold between them. Claimed bytes count as available.
pub fn BufferHeap.available(self) -> ByteCount { @arena.available() }

// Returns an empty buffer. It takes its place in the heap, and its claim, when it first grows.
pub fn BufferHeap.open(edit self, label: Label) -> Buffer {
  id = @arena.add()
  Buffer { id, label, generation: @arena.blocks[id].generation }
}

pub fn BufferHeap.hint(edit self, buffer: Buffer, size: ByteCount) fails Problem {
  @check_is_live(buffer)
  if @arena.blocks[buffer.id].is_finished { fail :finished }
  _ = @hints.swap_remove(buffer)
  if size > @placement(buffer).size {
    @hints[buffer] = size
    @newly_hinted.add(buffer)
  }
}

pub fn BufferHeap.append(edit self, buffer: Buffer, bytes: [u8]) fails Problem {
  from = @extend(buffer, bytes.size)
  @arena.bytes(buffer.id)[from..].copy_from(bytes)
}

// Adds `count` zeros to a buffer, for the caller to overwrite through `bytes`.
pub fn BufferHeap.grow(edit self, buffer: Buffer, count: Size) fails Problem {
  from = @extend(buffer, count)
  @arena.bytes(buffer.id)[from..].fill(0)
}

pub fn BufferHeap.truncate(edit self, buffer: Buffer, requested: Size) fails Problem {
  size = @placement(buffer).size
  if requested > size { fail :too_short(Overreach { requested, size }) }
  @shorten(buffer, 0, size - requested)
}

pub fn BufferHeap.consume(edit self, buffer: Buffer, requested: Size) fails Problem {
  size = @placement(buffer).size
  if requested > size { fail :too_short(Overreach { requested, size }) }
  if requested > 0 { @doubling.move(size - requested) }
  @shorten(buffer, requested, 0)
}

// Returns the buffer's own bytes and not a copy, so they can be changed in place.
pub fn BufferHeap.bytes(self, buffer: Buffer) -> edit [u8] fails Problem {
  @check_is_live(buffer)
  @arena.bytes(buffer.id)
}

pub fn BufferHeap.placement(self, buffer: Buffer) -> Placement fails Problem {
  @check_is_live(buffer)
  block = @arena.blocks[buffer.id]
  Placement { offset: block.start, size: block.size(), claimed: block.claimed() }
}

// Says that a buffer won't grow any more. Its label learns from it now, and its claim is given up.
// Call this for a buffer that you'll keep for a while. Calling it again does nothing.
pub fn BufferHeap.finish(edit self, buffer: Buffer) fails Problem {
  @check_is_live(buffer)
  if @arena.blocks[buffer.id].is_finished { return }
  @stop_growing(buffer)
  @arena.finish(buffer.id)
  @sample_idle()
}

// Releases a buffer's memory. Its label learns from it, unless `finish` has seen to that.
pub fn BufferHeap.free(edit self, buffer: Buffer) fails Problem {
  @check_is_live(buffer)
  if not @arena.blocks[buffer.id].is_finished { @stop_growing(buffer) }
  @arena.remove(buffer.id)
  @sample_idle()
}

// Compares the heap's work so far with what ordinary doubling would have done for the same calls.
pub fn BufferHeap.report(self) -> Report {
  Report {
    heap: @heap_idle.usage(@arena.bytes_copied, @arena.moves, @arena.claimed()),
    doubling: @doubling_idle.usage(@doubling.bytes_copied, @doubling.moves, @doubling.idle),
    claim_bytes_taken: @arena.claim_bytes_taken,
  }
}

// Adds `count` bytes to a buffer and returns its old size. The caller has to overwrite those bytes,
// since they may hold what another buffer left behind.
inline fn BufferHeap.extend(edit self, buffer: Buffer, count: Size) -> ByteCount fails Problem {
  @check_is_live(buffer)
  if @arena.blocks[buffer.id].is_finished { fail :finished }

  size = @arena.blocks[buffer.id].size()
  if count > @available() {
    fail :out_of_space(Shortage { needed: count, available: @available() })
  }

  is_within_claim = count <= @arena.blocks[buffer.id].claimed()
  if count > 0
      and @hints.get(buffer) is some(hint)
      and size + count <= hint
      and (@newly_hinted.has(buffer) or not is_within_claim) {
    @arena.grow_with_hint(buffer.id, size + count, hint)
  } else if is_within_claim {
    @arena.grow_within_claim(buffer.id, count)
  } else {
    @arena.grow_past_claim(buffer.id, size + count, @predict(buffer.label, size + count))
  }

  if count > 0 { _ = @newly_hinted.swap_remove(buffer) }
  if @hints.get(buffer) is some(hint) and size + count >= hint { _ = @hints.swap_remove(buffer) }

  edit largest = @largest_sizes.get_or_insert(buffer.id, 0)
  largest = max(largest, size + count)
  @doubling.grow(buffer.id, size, size + count)
  @sample_idle()
  size
}

fn BufferHeap.shorten(edit self, buffer: Buffer, front: ByteCount, back: ByteCount) {
  @arena.shorten(buffer.id, front, back)
  if not @arena.blocks[buffer.id].is_finished { @doubling.shorten(front + back) }
  @sample_idle()
}

fn BufferHeap.stop_growing(edit self, buffer: Buffer) {
  largest = @largest_sizes.swap_remove(buffer.id) else 0
  if largest > 0 { @histories[buffer.label.index].record(largest) }
  @doubling.finish(buffer.id, @arena.blocks[buffer.id].size())
}

inline fn BufferHeap.sample_idle(edit self) {
  @heap_idle.sample(@arena.claimed())
  @doubling_idle.sample(@doubling.idle)
}

fn BufferHeap.check_is_live(self, buffer: Buffer) fails Problem {
  if @arena.blocks[buffer.id].generation != buffer.generation { fail :freed }
}
