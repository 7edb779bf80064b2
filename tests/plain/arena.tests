// Lays out growing blocks in one piece of memory.
//
//     | bytes | claim | hole | bytes | claim | hole | bytes | ...
//             '---- gap -----'
//
// Blocks are linked in order of address, and each owns the gap behind it. So holes need no records
// of their own, and they merge as soon as the block between them is unlinked. An empty block isn't
// linked, since it would split a hole in two.

import ./fit_index { FitIndex }
import ./size_class { ByteCount }

// Two empty blocks mark the ends of the memory.
const head: u32 = 0
const tail: u32 = 1

pub data Block {
  start: ByteCount = 0,
  end: ByteCount = 0,
  claim_end: ByteCount = 0,
  previous: u32 = head,
  next: u32 = tail,
  // Counts how often this id has been freed, which tells an old handle from a new one.
  generation: Int = 0,
  is_finished: Bool = false,
  has_consumed: Bool = false,
  is_gap_stale: Bool = false,
}

pub fn Block.size(self) -> ByteCount { @end - @start }
pub fn Block.claimed(self) -> ByteCount { @claim_end - @end }

// A run of neighboring blocks, with the total of their sizes and of their gaps.
type Window { first: u32, last: u32, length: Int, bytes: Int, free: Int }

// Where a block of a window is to go, and the gap that it's to have.
type Target { id: u32, start: Int, gap: Int }

pub type Arena {
  memory: List<u8>,
  pub readonly blocks: List<Block>,
  vacant: List<u32> = [],
  holes: FitIndex,
  // Gaps change with every append, but are only searched when space runs short. So this index is
  // brought up to date just before each search, from a list of the blocks that have changed.
  gaps: FitIndex,
  stale_gaps: List<u32> = [],
  // The total size of the blocks, without and with their claims.
  used: Int = 0,
  reserved: Int = 0,
  pub readonly moves: Int = 0,
  pub readonly bytes_copied: Int = 0,
  pub readonly claim_bytes_taken: Int = 0,
  cramped_bytes: Int = 0,
}

pub fn Arena.new(capacity: ByteCount) -> Arena {
  var arena = Arena {
    memory: List.filled(capacity, u8(0)),
    blocks: [Block {}, Block { start: capacity, end: capacity, claim_end: capacity }],
    holes: FitIndex.new(),
    gaps: FitIndex.new(),
  }

  arena.reindex(head)
  arena
}

// Claimed bytes count as available.
pub fn Arena.available(self) -> ByteCount { @memory.size - @used }

pub fn Arena.claimed(self) -> Int { @reserved - @used }

pub fn Arena.bytes(self, id: u32) -> edit [u8] { @memory[@blocks[id].start..@blocks[id].end] }

// Adds an empty block, and returns its id.
pub fn Arena.add(edit self) -> u32 {
  if @vacant.pop() is some(id) { return id }
  id = u32.of(@blocks.size) else panic("a heap holds at most 2^32 - 2 buffers at once")
  @blocks.push(Block {})
  id
}

pub fn Arena.remove(edit self, id: u32) {
  if @blocks[id].size() > 0 { @unlink(id) }
  @blocks[id].generation += 1
  @blocks[id].is_finished = false
  @blocks[id].has_consumed = false
  @vacant.push(id)
}

// Marks a block as having reached its final size, and turns its claim into a hole.
pub fn Arena.finish(edit self, id: u32) {
  size = @blocks[id].size()
  if @blocks[id].claimed() > 0 { @resize(id, size, size) }
  @blocks[id].is_finished = true
}

// Drops bytes from the front of a block and from its back.
pub fn Arena.shorten(edit self, id: u32, front: ByteCount, back: ByteCount) {
  if front + back == 0 { return }
  if front > 0 { @blocks[id].has_consumed = true }
  if front + back == @blocks[id].size() {
    @unlink(id)
    return
  }

  edit block = @blocks[id]
  block.start += front
  block.end -= back
  @used -= front + back
  @reserved -= front
  if block.is_finished {
    block.claim_end -= back
    @reserved -= back
  }

  if front > 0 { @reindex(@blocks[id].previous) }
  if back > 0 { @reindex(id) }
}

pub inline fn Arena.grow_within_claim(edit self, id: u32, count: Size) {
  require id < @blocks.size and count <= @blocks[id].claim_end - @blocks[id].end

  @blocks[id].end += count
  @used += count
  @mark_gap_stale(id)
}

// Grows a block to `size` bytes, and claims as much as it can of the rest of `expected`. The new
// bytes hold whatever was there before.
pub fn Arena.grow_past_claim(edit self, id: u32, size: ByteCount, expected: ByteCount) {
  require id < @blocks.size and @blocks[id].claim_end - @blocks[id].start < size <= expected
  require size - @blocks[id].size() <= @available()

  count = size - @blocks[id].size()
  room = @room_for(id, size, expected)
  has_room = (@blocks[id].size() > 0 and count <= @gap(id)) or @merge_holes(id, size, room)
  if not has_room and not @move_to_fit(id, size, room) { @spread(id, count) }
  @resize(id, size, room)
}

// A block that has had bytes consumed gets room to add at least half of what it holds.
fn Arena.room_for(self, id: u32, size: ByteCount, expected: ByteCount) -> ByteCount {
  if @blocks[id].has_consumed { max(expected, size + @blocks[id].size() / 2) } else { expected }
}

// Grows a block to `size` bytes, with room for exactly `hint` if it can have that.
pub fn Arena.grow_with_hint(edit self, id: u32, size: ByteCount, hint: ByteCount) {
  block = copy @blocks[id]
  room = @room_for(id, size, hint)
  if block.size() > 0 and block.start + hint <= @blocks[block.next].start {
    @resize(id, size, hint)
  } else if block.start + size <= block.claim_end {
    @grow_within_claim(id, size - block.size())
  } else if @has_hole(hint) or @has_hole(max(hint, @least_for(id, size, room)), without: id) {
    if size - block.size() <= @gap(id) or not @merge_holes(id, size, room) {
      _ = @move_to_fit(id, size, room)
    }

    @resize(id, size, room)
  } else {
    @grow_past_claim(id, size, hint)
  }
}

// A block only moves within its own place if it then has this much room.
fn Arena.least_for(self, id: u32, size: ByteCount, room: ByteCount) -> ByteCount {
  block = @blocks[id]
  if @available() * 4 < @memory.size and not block.has_consumed { return size }
  (block.size() * 5 / 4).clamp(size, room)
}

// Walks the whole memory, as if the block `without` weren't there.
fn Arena.has_hole(self, size: ByteCount, without: u32? = none) -> Bool {
  var other = head, hole_start = 0
  while other != tail {
    other = @blocks[other].next
    if without == other { continue }
    if @blocks[other].start - hole_start >= size { return true }
    hole_start = @blocks[other].claim_end
  }

  false
}

// Merges the holes around a block that has had bytes consumed, if it only fits cramped ones and
// such moves have cost enough. Returns whether it did.
fn Arena.merge_holes(edit self, id: u32, size: ByteCount, room: ByteCount) -> Bool {
  has_fit = @has_hole(size) or @has_hole(@least_for(id, size, room), without: id)
  if @blocks[id].has_consumed and not has_fit { @cramped_bytes = 0 }
  is_cramped = @has_hole(size) and not @has_hole(@least_for(id, size, room), without: id)
  if not @blocks[id].has_consumed or not is_cramped { return false }

  least = @least_for(id, size, room)
  for neighbor in [@blocks[id].next, @blocks[id].previous] {
    if @move_aside(neighbor, id, least) {
      if @blocks[id].size() + @gap(id) < least { _ = @move_to_fit(id, size, room) }
      return true
    }
  }

  earlier = @cramped_bytes
  @cramped_bytes += @blocks[id].size()
  if @cramped_bytes.bit_width() == earlier.bit_width() { return false }

  // The blocks that would slide, from the nearest outward.
  var front: List<u32> = [id], back = List<u32>()
  loop {
    (first, last) = (@blocks[front[front.size - 1]].previous, back.last() else id)
    bytes = @total_size(front) + @total_size(back)
    if bytes > 4 * @cramped_bytes { return false }
    holes = (front[1..] + back + [first]).sum(each => @gap(each) - @blocks[each].claimed())
    next = @blocks[last].next
    if holes + @gap(id) >= bytes / 4 or (first == head and next == tail) { break }

    is_back_cheaper = @total_size(back + [next]) <= @total_size(front[1..] + [first])
    if next != tail and (first == head or is_back_cheaper) {
      back.push(next)
    } else {
      front.push(first)
    }
  }

  for each in reverse front {
    @slide(each, @blocks[@blocks[each].previous].claim_end)
    @reindex(@blocks[each].previous)
    @reindex(each)
  }

  for each in reverse back {
    @slide(each, @blocks[each].start + @gap(each) - @blocks[each].claimed())
    @reindex(@blocks[each].previous)
    @reindex(each)
  }

  @cramped_bytes = 0
  true
}

// Moves a neighbor to the largest hole, if that's not next to either block and gives `id` its room.
fn Arena.move_aside(edit self, neighbor: u32, id: u32, least: ByteCount) -> Bool {
  (block, moved) = (copy @blocks[id], copy @blocks[neighbor])
  hole = @holes.largest() else panic("there's a cramped hole")
  room = moved.size() + moved.claimed()
  own_hole = @blocks[block.next].start - @blocks[block.previous].claim_end
  if [id, block.previous, neighbor, moved.previous].has(hole.id) { return false }
  if not (0 < room <= hole.size) or own_hole + room < least { return false }

  @unlink(neighbor)
  @link(neighbor, hole.id, @blocks[hole.id].claim_end, moved.size())
  @move_bytes(moved.start, @blocks[neighbor].start, moved.size())
  @resize(neighbor, moved.size(), room)
  true
}

fn Arena.total_size(self, ids: [u32]) -> Int { ids.sum(id => @blocks[id].size()) }

// Moves a block to where it can hold `size` bytes: a hole if one fits, and otherwise a claim. If
// neither fits, this returns false and leaves the block where it was, or links an empty one where
// there's most room.
fn Arena.move_to_fit(edit self, id: u32, size: ByteCount, room: ByteCount) -> Bool {
  before = copy @blocks[id]
  least = @least_for(id, size, room)
  if @has_hole(size) or @has_hole(least, without: id) {
    // This comes before the search, since the block's own place may be part of what fits.
    if before.size() > 0 { @unlink(id) }
    owner = (@holes.find(room) else @holes.largest())?.id else panic("there's a hole")
    @link(id, owner, @blocks[owner].claim_end, before.size())
  } else {
    widest = @widest_gap()
    around = if before.size() > 0 { @gap(before.previous) + before.size() + @gap(id) } else { 0 }
    stays_near = around >= least and around > @gap(widest)
    if not stays_near and @gap(widest) < size {
      if before.size() == 0 { @link(id, widest, @blocks[widest].claim_end, 0) }
      return false
    }

    owner = if stays_near { before.previous } else { widest }
    if before.size() > 0 { @unlink(id) }
    @link(id, owner, @take_claim(owner, size, least, room), before.size())
  }

  @move_bytes(before.start, @blocks[id].start, before.size())
  true
}

// Returns the owner of the widest gap. The memory mustn't be full.
fn Arena.widest_gap(edit self) -> u32 {
  while @stale_gaps.pop() is some(id) {
    @blocks[id].is_gap_stale = false
    is_linked = id == head or @blocks[id].size() > 0
    @gaps.set(id, if is_linked { @gap(id) } else { 0 })
  }

  @gaps.largest()?.id else panic("every free byte is in some gap")
}

// Makes room for `size` bytes at the far end of a gap, and returns where it starts. What's spare is
// shared with the owner, since a block with no room would be copied again on its next append.
fn Arena.take_claim(
  edit self,
  owner: u32,
  size: ByteCount,
  least: ByteCount,
  expected: ByteCount,
) -> ByteCount {
  spare = @gap(owner) - size
  room = max(min(expected - size, spare / 2), min(least - size, spare))
  start = @blocks[@blocks[owner].next].start - room - size
  @cut_claim(owner, start)
  start
}

// Takes the part of a block's claim that lies beyond `limit`.
fn Arena.cut_claim(edit self, id: u32, limit: Int) {
  taken = max(@blocks[id].claim_end - limit, 0)
  @blocks[id].claim_end -= taken
  @reserved -= taken
  @claim_bytes_taken += taken
}

// Slides a block and its neighbors until it has a gap of at least `count` bytes.
// They all get a share of what's spare. Packing them tight would make each one's next append start
// another slide, which copies ten times as much in a heap that's 90% full.
fn Arena.spread(edit self, id: u32, count: ByteCount) {
  targets = @targets_in(@window_around(id, count), id, count)
  for target in targets { @cut_claim(target.id, @blocks[target.id].end + target.gap) }

  // In this order, no block lands on one that has yet to move.
  for target in targets {
    if target.start < @blocks[target.id].start { @slide(target.id, target.start) }
  }

  for target in reverse targets {
    if target.start > @blocks[target.id].start { @slide(target.id, target.start) }
  }

  for target in targets { @reindex(target.id) }
}

// Widens a window around a block, as evenly as it can, until it's roomy enough.
fn Arena.window_around(self, id: u32, count: ByteCount) -> Window {
  var window = Window { first: id, last: id, length: 1, bytes: @blocks[id].size(), free: @gap(id) }
  var front_bytes = 0, back_bytes = 0
  while not @is_roomy(window, count) {
    var added = @blocks[window.last].next
    is_back_cheaper =
      back_bytes + @blocks[added].size() <= front_bytes + @blocks[window.first].size()
    if added != tail and (window.first == head or is_back_cheaper) {
      back_bytes += @blocks[added].size()
      window.last = added
    } else {
      if window.first == head { panic("the whole memory is a roomy window") }
      front_bytes += @blocks[window.first].size()
      added = @blocks[window.first].previous
      window.first = added
    }

    window.length += 1
    window.bytes += @blocks[added].size()
    window.free += @gap(added)
  }

  window
}

// Whether a window could give up `count` bytes and still have, for its size, half as much to spare
// as the whole memory. One that's any tighter would soon have to be spread again.
fn Arena.is_roomy(self, window: Window, count: ByteCount) -> Bool {
  spare = window.free - count
  spare >= 0 and 2 * i128(spare) * @used >= i128(window.bytes) * (@available() - count)
}

// Lays a window out again, with `count` extra bytes for the block `id`. What's spare goes to the
// blocks that can still grow, about half of it evenly and half by their sizes. Whatever is over an
// eighth of the window's bytes goes to `id`.
fn Arena.targets_in(self, window: Window, id: u32, count: ByteCount) -> List<Target> {
  var ids: List<u32> = [window.first]
  for i in 1..window.length { ids.push(@blocks[ids[i - 1]].next) }

  even_weight = window.bytes / window.length + 1
  weights = ids.map(each => {
    if each == head or @blocks[each].is_finished { 0 } else { even_weight + @blocks[each].size() }
  })

  total_weight = weights.sum()
  shared = min(window.bytes / 8, window.free - count)
  gaps = weights.map(weight => Int(i128(shared) * weight / total_weight))
  left_over = window.free - gaps.sum()

  var targets = List<Target>(), start: Int = @blocks[window.first].start
  for i, each in ids {
    gap = if each == id { gaps[i] + left_over } else { gaps[i] }
    targets.push(Target { id: each, start, gap })
    start += @blocks[each].size() + gap
  }

  targets
}

// Moves a block and its claim, between the same neighbors.
fn Arena.slide(edit self, id: u32, start: ByteCount) {
  distance = start - @blocks[id].start
  @move_bytes(@blocks[id].start, start, @blocks[id].size())
  edit block = @blocks[id]
  block.start += distance
  block.end += distance
  block.claim_end += distance
}

// Sets the size of a block that has room for it, and claims up to `expected` from its own gap.
fn Arena.resize(edit self, id: u32, size: ByteCount, expected: ByteCount) {
  limit = @blocks[@blocks[id].next].start
  edit block = @blocks[id]
  if size > limit - block.start { panic("a block can't grow over the next one") }

  claim_end = min(block.start + expected, limit)
  @used += size - block.size()
  @reserved += claim_end - block.claim_end
  (block.end, block.claim_end) = (block.start + size, claim_end)
  @reindex(id)
}

// Puts a block in the hole of `previous`. Its own hole isn't indexed until it's resized.
fn Arena.link(edit self, id: u32, previous: u32, start: ByteCount, size: ByteCount) {
  next = @blocks[previous].next
  end = start + size
  @blocks[id] = Block { ..@blocks[id], start, end, claim_end: end, previous, next }
  @used += size
  @reserved += size
  @blocks[previous].next = id
  @blocks[next].previous = id
  @reindex(previous)
}

// Empties a block, and adds its place to the hole in front of it. The memory isn't touched.
fn Arena.unlink(edit self, id: u32) {
  block = copy @blocks[id]
  @blocks[block.previous].next = block.next
  @blocks[block.next].previous = block.previous
  @blocks[id] = Block { ..block, start: 0, end: 0, claim_end: 0 }
  @used -= block.size()
  @reserved -= block.claim_end - block.start
  @holes.set(id, 0)
  @mark_gap_stale(id)
  @reindex(block.previous)
}

fn Arena.move_bytes(edit self, from: ByteCount, to: ByteCount, count: ByteCount) {
  if count == 0 or from == to { return }
  @memory.copy_items(from, to, count)
  @moves += 1
  @bytes_copied += count
}

// This has to follow every change to a linked block's hole.
fn Arena.reindex(edit self, id: u32) {
  @holes.set(id, @blocks[@blocks[id].next].start - @blocks[id].claim_end)
  @mark_gap_stale(id)
}

inline fn Arena.mark_gap_stale(edit self, id: u32) {
  if not @blocks[id].is_gap_stale {
    @blocks[id].is_gap_stale = true
    @stale_gaps.push(id)
  }
}

fn Arena.gap(self, id: u32) -> ByteCount { @blocks[@blocks[id].next].start - @blocks[id].end }
