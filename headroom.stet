// A heap for byte buffers that grow. It remembers how large each label's buffers became, and leaves
// that much room behind new ones, so that they seldom have to be copied. The room is only a claim,
// which other buffers take when space runs short.

pub module

part headroom_terms, proofs/headroom

import ./arena { Arena, adds_no_quick_room, keeps_other_sizes, keeps_stages, leaves_others }
import ./extras { Extras }
import ./hints { Hint }
import ./history { History, doubled_size }
import ./policy { Request }
import ./short_copy { copy_bytes }
import ./size_class { class_of, max_bytes }
import ./usage { Meter, reported }

// A number of bytes, up to 2^48.
pub type ByteCount = size_class.ByteCount

pub type Options = history.Options
pub type DefaultSize = history.DefaultSize
pub type MinHistory = history.MinHistory
pub type Percentile = history.Percentile

pub type Report = usage.Report
pub type Usage = usage.Usage

// Stands for a call site. Use it only with the heap that it came from.
pub type Label { index: u32 }

// Refers to a buffer, wherever that has moved. Use it only with the heap that it came from.
pub type Buffer { id: u32, label: Label, generation: u32 }

Label is Equal
Buffer is Equal

// Where a buffer's bytes are, and how many more are claimed behind them. All three are 0 while it's
// empty.
pub data Placement { offset: Size, size: Size, claimed: Size }

pub type Problem = out_of_space(Shortage) | finished | freed | too_short(Overreach)
pub data Shortage { needed: Size, available: Size }
pub data Overreach { requested: Size, size: Size }

Problem is Shown {
  fn text(self) -> Text {
    match self {
      :out_of_space(short) => "the heap needs {short.needed} bytes, but has {short.available} left"
      :finished => "the buffer is finished, so it can't grow"
      :freed => "the buffer has been freed"
      :too_short(over) => "the call asks for {over.requested} bytes, but the buffer has {over.size}"
    }
  }
}

pub type BufferHeap {
  options: Options,
  arena: Arena,
  labels: Map<Text, Label> = Map(),
  histories: List<History> = [],
  extras: Extras = Extras {},
  meter: Meter,
}
  claim @arena.is_valid()

  // A heap has all its memory from the start. So no later call asks the machine for more, or copies
  // the buffers to a larger piece.
  claim @arena.has_all_memory()

  // Each name has a history of its own, which only `finish` and `free` add to.
  claim @labels.size == @histories.size
  claim every at, entry in @labels.entry_list() { entry.value.index == at }
  claim every pub method except [bytes, label, finish, free] {
    identical(@histories, old @histories)
  }

  claim every pub method except [bytes] {
    @arena.capacity == old @arena.capacity and @options == old @options
  }

  // The heap's own handles stay its own, and one that has been freed never works again.
  claim every pub method except [bytes] {
    @histories.size >= old @histories.size
      and @arena.blocks.size >= old @arena.blocks.size
      and every id, block in old @arena.blocks { @arena.blocks[id].generation >= block.generation }
  }

  // A buffer's largest size starts at nothing, and is the most that it has held after any call.
  claim every pub method except [bytes] {
    every buffer: Buffer {
      earlier = if (old self).is_live(buffer) { (old self).largest_size_of(buffer.id) } else { 0 }
      if @is_live(buffer) {
        @largest_size_of(buffer.id) == max(earlier, @arena.size_of(buffer.id))
      }
    }
  }

  // Only `hint` and growth change a buffer's hint, once it's open. Shortening leaves it in force.
  claim every pub method except [append, bytes, grow, hint, open] {
    identical(@extras.hints, old @extras.hints)
  }

  // Only `consume` makes a buffer a consumed one, which may get more room than is expected of it.
  claim every pub method except [bytes, consume, open] {
    identical(@extras.consumed, old @extras.consumed)
  }

  // No hint outlasts the growth that reaches it, and the short path of an append never skips one.
  claim every id: u32 { @is_short_of_hint(id) }

// No two buffers or claims overlap, and all of them are inside the heap.
pub proof fn buffers_stay_apart(heap: BufferHeap, one: Buffer, other: Buffer) {
  require heap.has_slot(one) and heap.has_slot(other)

  claim if heap.placement(one) returns a { a.offset + a.size + a.claimed <= heap.arena.capacity }
  claim if one.id != other.id
      and heap.placement(one) returns a
      and heap.placement(other) returns b {
    a.offset + a.size + a.claimed <= b.offset or b.offset + b.size + b.claimed <= a.offset
  }
}

pub fn BufferHeap.new(capacity: ByteCount, options: Options = Options {}) -> BufferHeap {
  claim result.arena.capacity == capacity
    and result.available() == capacity
    and result.options == options
  claim never panics
  claim terminates

  BufferHeap { options, arena: Arena(capacity), meter: Meter(options.default_size) }
}

// Returns the label with this name, which is created on first use and kept for the heap's life.
pub fn BufferHeap.label(edit self, name: Str) -> Label {
  claim @labels.get(name) == result and result.index < @histories.size
  claim every other, known in old @labels { @labels.get(other) == known }
  claim identical(@arena, old @arena)
    and identical(@histories[..old @histories.size], old @histories)
  claim if (old @labels).get(name) is some(known) {
    result == known and identical(self, old self)
  } else {
    result.index == old @histories.size and @histories[result.index].recorded.is_empty()
  }

  claim never panics
  claim terminates

  if @labels.get(name) is some(known) { return known }
  label = Label { index: u32(@histories.size) }
  @labels[name] = label
  @histories.push(History.new())
  label
}

// These are true of every handle that this heap has made, even once it's freed. They may be false
// of another heap's, and then a call panics before it changes anything.
fn BufferHeap.has_label(self, label: Label) -> Bool { label.index < @histories.size }

fn BufferHeap.has_slot(self, buffer: Buffer) -> Bool {
  buffer.id < @arena.blocks.size and @has_label(buffer.label)
}

// Returns the size that a label's buffer is expected to peak at, once it has reached `size` bytes.
pub fn BufferHeap.predict(self, label: Label, size: ByteCount = 1) -> ByteCount {
  require @has_label(label)

  claim result >= size
  claim result == @histories[label.index].predict(max(size, 1), @options)
  claim if @lacks_history(label, max(size, 1)) {
    result == doubled_size(max(size, 1), @options.default_size)
  }

  claim terminates
  claim never allocates
  claim never panics

  @histories[label.index].predict(max(size, 1), @options)
}

// How many more bytes the buffers can hold between them. Claimed bytes count as available.
pub fn BufferHeap.available(self) -> ByteCount {
  claim result == @arena.free_bytes()
  claim never panics
  claim terminates

  @arena.available()
}

// Returns an empty buffer. It takes its place in the heap, and its claim, when it first grows.
pub fn BufferHeap.open(edit self, label: Label) -> Buffer {
  require @has_label(label)

  claim @has_slot(result) and result.label == label
  claim @is_live(result) and @arena.is_growing(result.id) and @contents(result).is_empty()

  // It inherits nothing from a buffer that had its slot.
  claim @extras.hints.get(result.id) == Hint {} and not @extras.consumed.get(result.id)

  // It isn't one that somebody has already, and it disturbs nobody.
  claim every other: Buffer {
    if (old self).is_live(other) { other.id != result.id }
  }

  claim @keeps_others(old self, result)
  claim leaves_others(@arena.blocks[..old @arena.blocks.size], old @arena.blocks, result.id)
  claim never panics except [arena.out_of_ids]
  claim terminates

  id = @arena.add()
  @extras.clear(id)
  Buffer { id, label, generation: @arena.blocks[id].generation }
}

// Says that a buffer is expected to reach `size` bytes in all. When it next grows, it's given room
// for just that, in place of a prediction. This replaces any earlier hint, and a size that the
// buffer has reached already just removes that.
pub fn BufferHeap.hint(edit self, buffer: Buffer, size: ByteCount) fails Problem {
  require @has_slot(buffer)

  claim succeeds == (old self).accepts(buffer, 0)
  claim if fails Problem(problem) {
    problem is :freed | :finished and (old self).is_reason(problem, buffer, 0)
  }

  claim if fails { identical(self, old self) }
  claim if succeeds {
    @extras.hints.get(buffer.id)
      == if size > @contents(buffer).size { Hint { size, is_new: true } } else { Hint {} }
  }

  // The call itself costs nothing.
  claim @has_layout_of(old self) and @contents(buffer) == (old self).contents(buffer)
  claim @keeps_others(old self, buffer) and keeps_stages(@arena.blocks, old @arena.blocks)
  claim @report() == (old self).report()
  claim never panics
  claim terminates

  @check_is_live(buffer)
  if @arena.blocks[buffer.id].stage is :finished { fail :finished }
  if size > @arena.blocks[buffer.id].size() {
    @extras.hints.set(buffer.id, Hint { size, is_new: true })
    @arena.stop_quick_growth(buffer.id)
  } else {
    @extras.hints.clear(buffer.id)
  }
}

pub fn BufferHeap.append(edit self, buffer: Buffer, bytes: [u8]) fails Problem {
  require @has_slot(buffer)

  // Claims never cause a refusal.
  claim succeeds == (old self).accepts(buffer, bytes.size)
  claim if fails Problem(problem) { (old self).is_reason(problem, buffer, bytes.size) }
  claim if fails { identical(self, old self) }

  // Growth within a claim moves nothing, whatever the hint.
  claim if (old self).is_within_claim(buffer, bytes.size) {
    @has_grown_in_claim(old self, buffer, bytes.size)
  }

  // Nor is a buffer copied when there's room behind it, except to a hole that holds its hint.
  claim if succeeds and not (old self).moves_for_hint(buffer, bytes.size) {
    @arena.stays_if_it_can(old @arena, buffer.id)
  }

  // Every buffer keeps its bytes, whatever moves.
  claim if succeeds { @contents(buffer) == (old self).contents(buffer) + bytes }
  claim @keeps_others(old self, buffer) and keeps_stages(@arena.blocks, old @arena.blocks)

  // A claim is taken only when no unclaimed hole fits.
  claim if succeeds { @disturbs_least(old self, buffer, bytes.size) }

  // A buffer that outgrows its claim gets its hint, or else its prediction or the default.
  claim if succeeds { @has_given_prediction(old self, buffer, bytes.size) }
  claim if succeeds { @has_given_hint(old self, buffer, bytes.size) }
  claim if succeeds { @has_aged_hint(old self, buffer, bytes.size) }

  // Only the report's running totals could overflow.
  claim never panics except [
    Arena.tally,
    Meter.count_doubling_copy,
    Meter.grow,
    Meter.sample,
    usage.Reserve.set,
  ]
  claim terminates

  at = @extend(buffer, bytes.size)
  @arena.fetch_ahead(buffer.id, bytes.size)
  copy_bytes(edit @arena.bytes_at(at, bytes.size), bytes)
}

// Adds `count` zeros to a buffer, for the caller to overwrite through `bytes`.
pub fn BufferHeap.grow(edit self, buffer: Buffer, count: Size) fails Problem {
  require @has_slot(buffer)

  // These are the same as the claims on `append`.
  claim succeeds == (old self).accepts(buffer, count)
  claim if fails Problem(problem) { (old self).is_reason(problem, buffer, count) }
  claim if fails { identical(self, old self) }
  claim if (old self).is_within_claim(buffer, count) {
    @has_grown_in_claim(old self, buffer, count)
  }

  claim if succeeds and not (old self).moves_for_hint(buffer, count) {
    @arena.stays_if_it_can(old @arena, buffer.id)
  }

  claim if succeeds {
    @contents(buffer) == (old self).contents(buffer) + repeated_byte(0, count)
  }

  claim @keeps_others(old self, buffer) and keeps_stages(@arena.blocks, old @arena.blocks)
  claim if succeeds { @disturbs_least(old self, buffer, count) }
  claim if succeeds { @has_given_prediction(old self, buffer, count) }
  claim if succeeds { @has_given_hint(old self, buffer, count) }
  claim if succeeds { @has_aged_hint(old self, buffer, count) }
  claim never panics except [
    Arena.tally,
    Meter.count_doubling_copy,
    Meter.grow,
    Meter.sample,
    usage.Reserve.set,
  ]
  claim terminates

  at = @extend(buffer, count)
  @arena.fetch_ahead(buffer.id, count)
  @arena.bytes_at(at, count).fill(0)
}

// Keeps a buffer's first `size` bytes. The rest join its claim, unless it's finished. A buffer
// that's left empty gives up its place and its claim.
pub fn BufferHeap.truncate(edit self, buffer: Buffer, size: Size) fails Problem {
  require @has_slot(buffer)

  claim succeeds == (old self).holds(buffer, size)
  claim if fails Problem(problem) { (old self).is_reason_not_to_shorten(problem, buffer, size) }
  claim if fails { identical(self, old self) }

  // The bytes that are kept stay where they are, and the claim ends where it did.
  claim if succeeds { @contents(buffer) == (old self).contents(buffer)[..size] }
  claim if succeeds
      and size > 0
      and (old self).placement(buffer) returns was
      and @placement(buffer) returns now {
    now.offset == was.offset
      and if @arena.is_growing(buffer.id) {
        now.size + now.claimed == was.size + was.claimed
      } else {
        now.claimed <= was.claimed
      }
  }

  claim if succeeds { @only_gives_back(old self, buffer) }
  claim never panics except [Meter.release, Meter.sample, usage.Reserve.set]
  claim terminates

  @check_holds(buffer, size)
  from = @arena.blocks[buffer.id].size()
  @record_peak(buffer)
  @arena.truncate(buffer.id, size)
  @sample_shortening(buffer, from - size)
}

// Drops a buffer's first `count` bytes, which become a hole. The rest stay where they are, and so
// does its claim. A buffer that's left empty gives up its place and its claim.
pub fn BufferHeap.consume(edit self, buffer: Buffer, count: Size) fails Problem {
  require @has_slot(buffer)

  claim succeeds == (old self).holds(buffer, count)
  claim if fails Problem(problem) { (old self).is_reason_not_to_shorten(problem, buffer, count) }
  claim if fails { identical(self, old self) }

  claim if succeeds { @contents(buffer) == (old self).contents(buffer)[count..] }
  claim if (old self).placement(buffer) returns was and count < was.size {
    @placement(buffer) returns now
      and now.offset == was.offset + count
      and now.claimed == was.claimed
  }

  claim if succeeds { @only_gives_back(old self, buffer) }
  claim if succeeds {
    @extras.consumed.get(buffer.id) == ((old @extras.consumed).get(buffer.id) or count > 0)
  }

  claim never panics except [
    Meter.count_doubling_copy,
    Meter.release,
    Meter.sample,
    usage.Reserve.set,
  ]
  claim terminates

  @check_holds(buffer, count)
  @record_peak(buffer)
  @arena.consume(buffer.id, count)
  if count > 0 {
    @extras.consumed.set(buffer.id, true)

    // Doubling would shift the rest to the front.
    @meter.count_doubling_copy(@arena.blocks[buffer.id].size())
  }

  @sample_shortening(buffer, count)
}

// Returns the buffer's own bytes and not a copy, so they can be changed in place.
pub fn BufferHeap.bytes(self, buffer: Buffer) -> edit [u8] fails Problem {
  require @has_slot(buffer)

  @check_is_live(buffer)
  @arena.bytes(buffer.id)
}

// `bytes` can't have claims of its own, since it returns a place.
pub proof fn bytes_are_the_contents(heap: BufferHeap, buffer: Buffer) {
  require heap.has_slot(buffer)

  claim if heap.is_live(buffer) { heap.bytes(buffer) == heap.contents(buffer) }
  claim if heap.bytes(buffer) returns _ { heap.is_live(buffer) }
}

pub fn BufferHeap.placement(self, buffer: Buffer) -> Placement fails Problem {
  require @has_slot(buffer)

  claim if @is_live(buffer) { succeeds } else { fails :freed }
  claim if succeeds {
    block = @arena.blocks[buffer.id]
    result.offset == block.start
      and result.size == @contents(buffer).size
      and result.claimed == block.claim_end - block.end
  }

  claim never panics
  claim terminates

  @check_is_live(buffer)
  block = @arena.blocks[buffer.id]
  Placement { offset: block.start, size: block.size(), claimed: block.claimed() }
}

// Says that a buffer won't grow any more. Its label learns its largest size now, and its claim is
// given up. Call this for a buffer that you'll keep for a while. Calling it again does nothing.
pub fn BufferHeap.finish(edit self, buffer: Buffer) fails Problem {
  require @has_slot(buffer)

  claim if (old self).is_live(buffer) { succeeds } else { fails :freed }
  claim if fails { identical(self, old self) }
  claim if succeeds {
    @is_live(buffer) and not @arena.is_growing(buffer.id) and @has_learned(old self, buffer)
  }

  claim if (old @arena).is_growing(buffer.id) and (old self).placement(buffer) returns was {
    @placement(buffer) == Placement { ..was, claimed: 0 }
  }

  claim @contents(buffer) == (old self).contents(buffer) and @keeps_others(old self, buffer)
  claim leaves_others(@arena.blocks, old @arena.blocks, buffer.id)
  claim never panics except [Meter.release, Meter.sample, usage.Reserve.set]
  claim terminates

  @check_is_live(buffer)
  if @arena.blocks[buffer.id].stage is :finished { return }
  size = @arena.blocks[buffer.id].size()
  largest = @largest_size(buffer)
  @learn(buffer.label, largest)
  @arena.finish(buffer.id)
  @sample_release(doubled_size(largest, @options.default_size) - size)
}

// Releases a buffer's memory. Its label learns its largest size, unless `finish` has seen to that.
pub fn BufferHeap.free(edit self, buffer: Buffer) fails Problem {
  require @has_slot(buffer)

  claim if (old self).is_live(buffer) { succeeds } else { fails :freed }
  claim if fails { identical(self, old self) }
  claim if succeeds {
    @arena.blocks[buffer.id].generation > buffer.generation and @has_learned(old self, buffer)
  }

  claim if succeeds { not @is_live(buffer) and @contents(buffer).is_empty() }
  claim if succeeds {
    @arena.free_bytes() == (old @arena).free_bytes() + (old self).contents(buffer).size
  }

  claim @keeps_others(old self, buffer)
  claim leaves_others(@arena.blocks, old @arena.blocks, buffer.id)
  claim never panics except [Meter.release, Meter.sample, usage.Reserve.set]
  claim terminates

  @check_is_live(buffer)
  size = @arena.blocks[buffer.id].size()
  largest = @largest_size(buffer)
  is_finished = @arena.blocks[buffer.id].stage is :finished
  if not is_finished { @learn(buffer.label, largest) }
  @arena.remove(buffer.id)
  @sample_release(if is_finished { size } else { doubled_size(largest, @options.default_size) })
}

// Compares the heap's work so far with what ordinary doubling would have done for the same calls.
pub fn BufferHeap.report(self) -> Report {
  Report {
    heap: @meter.heap_usage(@arena.bytes_copied, @arena.moves, @arena.used),
    doubling: @meter.doubling_usage(@arena.used),
    claim_bytes_taken: reported(@arena.claim_bytes_taken),
  }
}

// Adds `count` bytes to a buffer, and returns where they are in the memory. The caller has to
// overwrite them, since they may hold what another buffer left behind.
inline fn BufferHeap.extend(edit self, buffer: Buffer, count: Size) -> Int fails Problem {
  proved require @has_slot(buffer)

  claim succeeds == (old self).accepts(buffer, count)
  claim if fails Problem(problem) { (old self).is_reason(problem, buffer, count) }
  claim if fails { identical(self, old self) }
  claim if succeeds { @has_extended(old self, buffer, count) }
  claim if succeeds { result == @arena.blocks[buffer.id].end - count }
  claim never panics except [
    Arena.tally,
    Meter.count_doubling_copy,
    Meter.grow,
    Meter.sample,
    usage.Reserve.set,
  ]

  @check_is_live(buffer)
  if @arena.blocks[buffer.id].stage is :finished { fail :finished }
  if not @arena.can_hold(count) {
    fail :out_of_space(Shortage { needed: count, available: @available() })
  }

  var at = @arena.blocks[buffer.id].end
  if count < @arena.blocks[buffer.id].quick_room {
    @arena.grow_quickly(buffer.id, count)
  } else {
    if @extras.hints.get(buffer.id).is_given() {
      @extend_with_hint(buffer, count)
    } else {
      @extend_slowly(buffer, count, Hint {})
    }

    at = @arena.blocks[buffer.id].end - count
  }

  @meter.sample(@arena.used)
  at
}

// This isn't inline, so that the code for hints stays out of `extend`. There `extend_slowly` is
// given a constant, and compiles to just what a buffer with no hint needs.
fn BufferHeap.extend_with_hint(edit self, buffer: Buffer, count: ByteCount) {
  proved require @has_slot(buffer) and @accepts(buffer, count)

  claim @has_extended(old self, buffer, count)

  @extend_slowly(buffer, count, @extras.hints.get(buffer.id))
}

// For growth that may outgrow the claim or the capacity that doubling would have given the buffer,
// or that may use its hint or end it.
inline fn BufferHeap.extend_slowly(edit self, buffer: Buffer, count: ByteCount, hint: Hint) {
  proved require @has_slot(buffer) and @accepts(buffer, count)
  proved require hint == @extras.hints.get(buffer.id)

  claim @has_extended(old self, buffer, count)

  from = @arena.blocks[buffer.id].size()
  to = from + count
  largest = @largest_size(buffer)
  @grow_block(buffer, count, hint)
  spare = @meter.grow(from, to, largest, @arena.used)
  if hint.after_growth(count, to).limit_quick_growth(to, spare) is some(most) {
    @arena.allow_quick_growth(buffer.id, most)
  }
}

// Grows a buffer's block, gives it the room that its hint or its prediction calls for, and brings
// the hint up to date.
inline fn BufferHeap.grow_block(edit self, buffer: Buffer, count: ByteCount, hint: Hint) {
  proved require @has_slot(buffer) and @accepts(buffer, count)
  proved require hint == @extras.hints.get(buffer.id)

  claim @has_extended(old self, buffer, count) and @arena.blocks[buffer.id].is_gap_stale

  to = @arena.blocks[buffer.id].size() + count
  uses_hint = hint.covers_growth(count, to)
  if count <= @arena.blocks[buffer.id].claimed() {
    @arena.grow_within_claim(buffer.id, count)

    // Growth within a claim never moves a buffer, so a hint that doesn't fit here has to wait.
    if uses_hint and hint.is_new {
      @arena.set_room_if_it_fits(buffer.id, hint.size)
      @meter.set_reserved(@arena.reserved, @arena.used)
    }
  } else {
    @arena.grow_past_claim(buffer.id, Request {
      size: to,
      expected: if uses_hint { hint.size } else { @predict(buffer.label, to) },
      is_hint: uses_hint,
      has_consumed: @extras.consumed.get(buffer.id),
    })

    @meter.set_reserved(@arena.reserved, @arena.used)
  }

  prove adds_no_quick_room(@arena.blocks, old @arena.blocks)
  prove keeps_other_sizes(@arena.blocks, old @arena.blocks, buffer.id)
    and @arena.size_of(buffer.id) == to
  if hint.is_given() { @extras.hints.set(buffer.id, hint.after_growth(count, to)) }
  prove every id: u32 { @is_short_of_hint(id) }
}

inline fn BufferHeap.largest_size(self, buffer: Buffer) -> ByteCount {
  max(@extras.peaks.get(buffer.id), @arena.blocks[buffer.id].size())
}

// Call this before a buffer is shortened.
inline fn BufferHeap.record_peak(edit self, buffer: Buffer) {
  @extras.peaks.set(buffer.id, @largest_size(buffer))
}

fn BufferHeap.learn(edit self, label: Label, largest_size: ByteCount) {
  if largest_size > 0 { @histories[label.index].record(largest_size) }
}

// Under doubling, only a finished buffer gives back capacity along with its bytes.
fn BufferHeap.sample_shortening(edit self, buffer: Buffer, dropped: Int) {
  @sample_release(if @arena.blocks[buffer.id].stage is :finished { dropped } else { 0 })
}

inline fn BufferHeap.sample_release(edit self, doubling_capacity: Int) {
  @meter.set_reserved(@arena.reserved, @arena.used)
  @meter.release(doubling_capacity, @arena.used)
  @meter.sample(@arena.used)
}

fn BufferHeap.check_is_live(self, buffer: Buffer) fails Problem {
  proved require buffer.id < @arena.blocks.size

  claim if @is_live(buffer) { succeeds } else { fails :freed }
  claim never panics

  block = @arena.blocks[buffer.id]

  // Only a handle from another heap can match a slot that's unused.
  if block.generation != buffer.generation or block.stage is :unused { fail :freed }
}

fn BufferHeap.check_holds(self, buffer: Buffer, requested: Size) fails Problem {
  proved require buffer.id < @arena.blocks.size

  @check_is_live(buffer)
  size = @arena.blocks[buffer.id].size()
  if requested > size { fail :too_short(Overreach { requested, size }) }
}
