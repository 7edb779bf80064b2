// Lays out growing blocks in one piece of memory.
//
//     | bytes | claim | hole | bytes | claim | hole | bytes | ...
//             '---- gap -----'
//
// Blocks are linked in order of address, and each owns the gap behind it. So holes need no records
// of their own, and they merge as soon as the block between them is unlinked. An empty block isn't
// linked, since it would split a hole in two.
//
// This file keeps the links and the indexes. arena_growth.stet places a block that has outgrown its
// claim, and turns to arena_merges.stet or arena_slides.stet when other blocks have to move.

part arena_growth, arena_merges, arena_runs, arena_slides, arena_terms
part proofs/arena_validity, proofs/arena_lemmas, proofs/arena_slide_plans

import ./fit_index { FitIndex }
import ./policy { Fraction, Need, Request, is_crowded }
import ./read_ahead { ReadAhead }
import ./size_class { ByteCount, max_bytes }

// Two empty blocks mark the ends of the memory.
const head: u32 = 0
const tail: u32 = 1

// An id that has been freed this often is retired, so an old handle never matches a new block.
const last_generation = u32.max_value()

// The two ends count as unused, and so does an id that's vacant or retired.
pub type Stage = unused | growing | finished

pub data Block {
  start: ByteCount = 0,
  end: ByteCount = 0,
  claim_end: ByteCount = 0,
  previous: u32 = head,
  next: u32 = tail,
  // Counts how often this id has been freed, which tells an old handle from a new one.
  generation: u32 = 0,
  // Growth by less than this needs nothing but `grow_quickly`. `has_safe_quick_room` says what that
  // takes.
  quick_room: u16 = 0,
  stage: Stage = :unused,
  is_gap_stale: Bool = false,
}

pub fn Block.size(self) -> ByteCount { @end - @start }
pub fn Block.claimed(self) -> ByteCount { @claim_end - @end }

pub type Arena {
  pub readonly capacity: ByteCount,
  // The system supplies each page when it's first written, so a claim costs only address space.
  memory: List<u8>,
  read_ahead: ReadAhead = ReadAhead(),
  pub readonly blocks: List<Block>,
  order: ProofOnly<Order> = proof_only(Order { ranks: [0, 1] }),
  vacant: List<u32> = [],
  holes: FitIndex,
  // Gaps change with every append, but are only searched when space runs short. So this index is
  // brought up to date just before each search, from a list of the blocks that have changed.
  gaps: FitIndex,
  stale_gaps: List<u32> = [],
  // The total size of the blocks, without and with their claims.
  pub readonly used: ByteCount = 0,
  pub readonly reserved: Int = 0,
  pub readonly moves: Int = 0,
  pub readonly bytes_copied: Int = 0,
  pub readonly claim_bytes_taken: i128 = 0,
  // Only arena_merges.stet uses this, to decide when a merge is due.
  cramped_bytes: CrampedBytes = 0,
}

pub fn Arena.new(capacity: ByteCount) -> Arena {
  claim result.is_valid()
  claim never panics

  var arena = Arena {
    capacity,
    memory: List.filled(capacity, u8(0)),
    blocks: [Block {}, Block { start: capacity, end: capacity, claim_end: capacity }],
    holes: FitIndex.new(),
    gaps: FitIndex.new(),
  }

  arena.reindex(head)
  arena
}

// Claimed bytes count as available.
pub fn Arena.available(self) -> ByteCount { @capacity - @used }

pub fn Arena.can_hold(self, count: Size) -> Bool { count <= @capacity - @used }

pub inline fn Arena.bytes_at(self, at: Int, count: Size) -> edit [u8] { @memory[at..at + count] }

pub fn Arena.bytes(self, id: u32) -> edit [u8] { @memory[@blocks[id].start..@blocks[id].end] }

// Call this after a block has grown by `count` bytes.
pub inline fn Arena.fetch_ahead(edit self, id: u32, count: ByteCount) {
  @read_ahead.step(@memory, count, @blocks[id].end, @blocks[id].claim_end)
}

// Adds an empty block, and returns its id.
pub fn Arena.add(edit self) -> u32 {
  proved require @is_valid()

  claim @is_valid()
  claim @is_growing(result) and @size_of(result) == 0
  claim result == old @blocks.size or (old @blocks)[result].stage is :unused
  claim old @blocks.size <= @blocks.size and every id, block in old @blocks {
    @blocks[id] == if id == result { Block { ..block, stage: :growing } } else { block }
  }

  claim every id in old @blocks.size..@blocks.size { id == result }
  claim never panics except [out_of_ids]

  if @vacant.pop() is some(id) {
    @blocks[id].stage = :growing
    return id
  }

  id = u32.of(@blocks.size) else out_of_ids()
  @blocks.push(Block { stage: :growing })
  @order = proof_only(Order { ranks: @order.ranks + [-1] })
  id
}

fn out_of_ids() -> never { panic("a heap holds at most 2^32 - 2 buffers at once") }

pub fn Arena.remove(edit self, id: u32) {
  proved require @is_valid() and id < @blocks.size and @blocks[id].stage is not :unused

  claim @is_valid()
  claim @blocks[id].stage is :unused and leaves_others(@blocks, old @blocks, id)
  claim every other, block in old @blocks {
    @blocks[other].generation == block.generation + Int(other == id)
      and (other == id or @blocks[other].stage == block.stage)
  }

  claim @used == old @used - (old self).size_of(id)
  claim never panics

  if @blocks[id].size() > 0 { @unlink(id) }
  @blocks[id].generation += 1
  @blocks[id].stage = :unused
  if @blocks[id].generation < last_generation { @vacant.push(id) }
}

// Marks a block as one that won't grow again, and turns its claim into a hole.
pub fn Arena.finish(edit self, id: u32) {
  proved require @is_valid() and @is_growing(id)

  claim @is_valid()
  claim leaves_others(@blocks, old @blocks, id)
  claim @blocks[id].start == (old @blocks)[id].start and @blocks[id].end == (old @blocks)[id].end
  claim @blocks[id].claim_end == @blocks[id].end
  claim every other, block in old @blocks {
    @blocks[other].generation == block.generation
      and @blocks[other].stage == if other == id { Stage.finished } else { block.stage }
  }

  claim never panics

  size = @blocks[id].size()
  if @blocks[id].claimed() > 0 { @resize(id, size, size) }
  @blocks[id].stage = :finished
}

// Keeps a block's first `size` bytes. The rest join its claim, or its hole if it's finished.
pub fn Arena.truncate(edit self, id: u32, size: ByteCount) {
  proved require @is_valid() and id < @blocks.size and size <= @size_of(id)

  spec was = (old @blocks)[id]
  claim @is_valid() and @size_of(id) == size and @used == old @used - (was.end - was.start - size)
  claim leaves_others(@blocks, old @blocks, id) and keeps_stages(@blocks, old @blocks)
  claim if size > 0 { @blocks[id].start == was.start }
  claim if size > 0 and was.stage is :growing { @blocks[id].claim_end == was.claim_end }
  claim if was.stage is :finished { @blocks[id].claimed() <= was.claimed() }
  claim adds_no_quick_room(@blocks, old @blocks)
  claim never panics

  before = copy @blocks[id]
  if size == before.size() { return }
  if size == 0 {
    @unlink(id)
  } else if before.stage is :finished {
    @resize(id, size, size)
  } else {
    @resize(id, size, before.claim_end - before.start)
  }
}

// Drops a block's first `count` bytes, which join the hole in front of it.
pub fn Arena.consume(edit self, id: u32, count: ByteCount) {
  proved require @is_valid() and id < @blocks.size and count <= @size_of(id)

  spec was = (old @blocks)[id]
  claim @is_valid() and @size_of(id) == was.end - was.start - count and @used == old @used - count
  claim leaves_others(@blocks, old @blocks, id) and keeps_stages(@blocks, old @blocks)
  claim if @size_of(id) > 0 {
    @blocks[id].end == was.end and @blocks[id].claim_end == was.claim_end
  }

  claim adds_no_quick_room(@blocks, old @blocks)
  claim never panics

  if count == 0 { return }
  if count == @blocks[id].size() {
    @unlink(id)
  } else {
    @blocks[id].start += count
    @used -= count
    @reserved -= count
    @reindex(@blocks[id].previous)
  }
}

pub inline fn Arena.grow_quickly(edit self, id: u32, count: Size) {
  require id < @blocks.size and count < @blocks[id].quick_room
  proved require @is_valid() and @is_growing(id) and count <= @free_bytes()

  claim @is_valid()
  claim @only_adds_to(old self, id)
  claim never panics

  edit block = @blocks[id]
  block.end += count
  block.quick_room -= u16(count)
  @used += count
}

// Lets a block that has just grown add up to `count` more bytes quickly, if it has claimed them.
pub inline fn Arena.allow_quick_growth(edit self, id: u32, count: ByteCount) {
  proved require @is_valid() and id < @blocks.size and @blocks[id].is_gap_stale

  claim @is_valid()
  claim @keeps_contents(old self, nobody)
  claim never panics

  room = min(min(count, @blocks[id].claimed()), u16.max_value() - 1)
  @blocks[id].quick_room = u16(room + 1)
}

pub fn Arena.stop_quick_growth(edit self, id: u32) {
  proved require @is_valid() and id < @blocks.size

  claim @is_valid()
  claim never panics

  @blocks[id].quick_room = 0
}

pub inline fn Arena.grow_within_claim(edit self, id: u32, count: Size) {
  require id < @blocks.size and count <= @blocks[id].claim_end - @blocks[id].end
  proved require @is_valid() and @is_growing(id) and count <= @free_bytes()

  claim @is_valid() and @blocks[id].is_gap_stale
  claim @only_adds_to(old self, id)
  claim never panics

  @blocks[id].end += count
  @blocks[id].quick_room = 0
  @used += count
  @mark_gap_stale(id)
}

// Lengthens or shortens a block's claim, so that it holds and claims `room` bytes in all. This does
// nothing if the next block is in the way.
pub fn Arena.set_room_if_it_fits(edit self, id: u32, room: ByteCount) {
  proved require @is_valid()
    and @is_growing(id)
    and 0 < @size_of(id) <= room
    and @blocks[id].is_gap_stale

  claim @is_valid() and keeps_stages(@blocks, old @blocks) and @blocks[id].is_gap_stale
  claim @stays_put(old self, id) and @size_of(id) == (old self).size_of(id)
  claim @room_of(id)
    == if (old self).has_space_in_place(id, room) { room } else { (old self).room_of(id) }
  claim adds_no_quick_room(@blocks, old @blocks)
  claim never panics

  if @fits_in_place(id, room) { @resize(id, @blocks[id].size(), room) }
}

// Returns the owner of a hole that holds `room` bytes, or else of the largest one.
fn Arena.hole_for(self, room: ByteCount) -> u32 {
  proved require @is_valid() and room > 0 and @largest_hole() > 0

  claim @owns_gap(result) and @holes.size_of(result) >= min(room, @largest_hole())
  claim never panics

  (@holes.find(room) else @holes.largest())?.id else panic("there's a hole")
}

// Returns the owner of the widest gap. The memory mustn't be full.
fn Arena.widest_gap(edit self) -> u32 {
  proved require @is_valid() and @free_bytes() > 0

  claim @is_valid() and @owns_gap(result)
  claim leaves_others(@blocks, old @blocks, nobody) and keeps_stages(@blocks, old @blocks)
  claim every id in 0..@blocks.size {
    if @owns_gap(id) {
      @limit(id) - @blocks[id].end <= @limit(result) - @blocks[result].end
    }
  }

  claim adds_no_quick_room(@blocks, old @blocks)
  claim never panics

  while @stale_gaps.pop() is some(id) {
    invariant @is_valid()
    invariant leaves_others(@blocks, old @blocks, nobody) and keeps_stages(@blocks, old @blocks)

    @blocks[id].is_gap_stale = false
    @blocks[id].quick_room = 0
    is_linked = id == head or @blocks[id].size() > 0
    @gaps.set(id, if is_linked { @gap(id) } else { 0 })
  }

  proof some_gap_is_open(self, tail)
  proof all_bytes_are_counted(self)
  @gaps.largest()?.id else panic("every free byte is in some gap")
}

// Takes the part of a block's claim that lies beyond `limit`.
fn Arena.cut_claim(edit self, id: u32, limit: Int) {
  proved require @is_laid_out() and id < @blocks.size and limit >= @blocks[id].end

  claim @is_laid_out()
  claim @blocks == (old @blocks).with_item_at(id, Block {
    ..(old @blocks)[id],
    claim_end: min((old @blocks)[id].claim_end, limit),
    quick_room: 0,
  })

  claim never panics except [Arena.tally]

  taken = max(@blocks[id].claim_end - limit, 0)
  @blocks[id].claim_end -= taken
  @blocks[id].quick_room = 0
  @reserved -= taken
  @tally(taken: taken)
}

// Sets the size of a block that has room for it, and claims up to `room` from its own gap.
fn Arena.resize(edit self, id: u32, size: ByteCount, room: ByteCount) {
  proved require @is_valid_but_for(id) and @owns_gap(id) and @blocks[id].stage is not :unused
  proved require 0 < size <= room and @blocks[id].start + size <= @limit(id)
  proved require size - @size_of(id) <= @free_bytes()

  claim @is_laid_out() and @is_settled_but_for(nobody) and @blocks[id].is_gap_stale
  claim leaves_others(@blocks, old @blocks, id) and keeps_stages(@blocks, old @blocks)
  claim every other in 0..@blocks.size { other == id or @blocks[other] == (old @blocks)[other] }
  claim @blocks[id].start == (old @blocks)[id].start
    and @size_of(id) == size
    and @blocks[id].quick_room == 0
  claim @blocks[id].claim_end == min(@blocks[id].start + room, (old self).limit(id))
  claim never panics

  proof claims_fit(self)
  limit = @blocks[@blocks[id].next].start
  edit block = @blocks[id]
  if size > limit - block.start { panic("a block can't grow over the next one") }

  claim_end = min(block.start + room, limit)
  @used += size - block.size()
  @reserved += claim_end - block.claim_end
  (block.end, block.claim_end) = (block.start + size, claim_end)
  block.quick_room = 0
  @reindex(id)
}

// Puts a block in the hole of `previous`. Its own hole isn't indexed until it's resized.
fn Arena.link(edit self, id: u32, previous: u32, start: ByteCount, size: ByteCount) {
  proved require @is_valid_but_for(previous) and id < @blocks.size and not @is_linked(id)
  proved require @blocks[id].stage is not :unused
  proved require @owns_gap(previous) and (previous == head or @size_of(previous) > 0)
  proved require @blocks[previous].claim_end <= start <= @limit(previous) - size
  proved require size <= @free_bytes()

  claim @is_laid_out() and @is_settled_but_for(id) and @owns_gap(id)
  claim leaves_others(@blocks, old @blocks, id) and keeps_stages(@blocks, old @blocks)
  claim every other in 0..@blocks.size {
    @blocks[other].quick_room == (old @blocks)[other].quick_room
  }

  claim @blocks[id].start == start
    and @size_of(id) == size
    and @limit(id) == (old self).limit(previous)
  claim every other, was in old @blocks {
    other == id
      or other == previous
      or other == (old @blocks)[previous].next
      or (@blocks[other].previous == was.previous and @blocks[other].next == was.next)
  }

  claim @used == old @used + size
  claim never panics

  proof claims_fit(self)
  next = @blocks[previous].next
  end = start + size
  @blocks[id] = Block { ..@blocks[id], start, end, claim_end: end, previous, next }
  @used += size
  @reserved += size
  @blocks[previous].next = id
  @blocks[next].previous = id
  @order = proof_only(@order.linking(id, @rank(previous) + 1))
  @reindex(previous)
}

// Empties a block, and adds its place to the hole in front of it. The memory isn't touched.
fn Arena.unlink(edit self, id: u32) {
  proved require @is_valid() and @size_of(id) > 0

  claim @is_valid() and @size_of(id) == 0 and @used == old @used - (old self).size_of(id)
  claim leaves_others(@blocks, old @blocks, id) and keeps_stages(@blocks, old @blocks)
  claim @owns_gap((old @blocks)[id].previous)
    and @limit((old @blocks)[id].previous) == (old self).limit(id)
  claim adds_no_quick_room(@blocks, old @blocks)
  claim never panics

  block = copy @blocks[id]
  @blocks[block.previous].next = block.next
  @blocks[block.next].previous = block.previous
  @blocks[id] = Block { ..block, start: 0, end: 0, claim_end: 0, quick_room: 0 }
  @order = proof_only(@order.unlinking(id))
  @used -= block.size()
  @reserved -= block.claim_end - block.start
  @holes.set(id, 0)
  @mark_gap_stale(id)
  @reindex(block.previous)
}

// Carries a block's bytes to their new place, and counts that as a move in the report.
fn Arena.move_bytes(edit self, from: ByteCount, to: ByteCount, count: ByteCount) {
  proved require count == 0 or max(from, to) + count <= @memory.size

  claim @memory.size == old @memory.size
  claim count == 0 or @memory[to..to + count] == (old @memory)[from..from + count]
  claim every at in 0..@memory.size { to <= at < to + count or @memory[at] == (old @memory)[at] }
  claim never panics except [Arena.tally]

  if count == 0 or from == to { return }
  @memory.copy_items(from, to, count)
  @tally(copied: count)
}

// Nothing limits the report's totals, so this is left out of the claims that nothing panics.
inline fn Arena.tally(edit self, copied: ByteCount = 0, taken: ByteCount = 0) {
  @moves += Int(copied > 0)
  @bytes_copied += copied
  @claim_bytes_taken += taken
}

// This has to follow every change to a linked block's hole.
fn Arena.reindex(edit self, id: u32) {
  proved require @is_laid_out() and @owns_gap(id)

  claim @is_laid_out()
  claim @blocks == (old @blocks).with_item_at(id, Block { ..(old @blocks)[id], is_gap_stale: true })
  claim @is_indexed(id) and every other: u32 {
    if (old self).is_indexed(other) { @is_indexed(other) }
  }

  claim never panics

  @holes.set(id, @hole(id))
  @mark_gap_stale(id)
}

inline fn Arena.mark_gap_stale(edit self, id: u32) {
  if not @blocks[id].is_gap_stale {
    @blocks[id].is_gap_stale = true
    @stale_gaps.push(id)
  }
}

inline fn Arena.fits_in_place(self, id: u32, size: ByteCount) -> Bool {
  @blocks[id].size() > 0 and size - @blocks[id].size() <= @gap(id)
}

// Whether a hole would hold `size` bytes. The block's own place counts if it holds `least` too.
inline fn Arena.has_hole(self, id: u32, size: ByteCount, least: ByteCount) -> Bool {
  proved require @is_valid() and id < @blocks.size

  @largest_hole() >= size or @own_hole(id) >= max(size, least)
}

fn Arena.largest_hole(self) -> ByteCount { @holes.largest()?.size else 0 }

// The hole that there would be where a block is, if it left.
fn Arena.own_hole(self, id: u32) -> Int {
  proved require @is_valid() and id < @blocks.size

  block = @blocks[id]
  if block.size() == 0 {
    0
  } else {
    @blocks[block.next].start - @blocks[block.previous].claim_end
  }
}

// The same, along with the claim in front of it.
fn Arena.own_gap(self, id: u32) -> Int {
  proved require @is_valid() and id < @blocks.size

  block = @blocks[id]
  if block.size() == 0 { 0 } else { @blocks[block.next].start - @blocks[block.previous].end }
}

inline fn Arena.hole(self, id: u32) -> ByteCount {
  @blocks[@blocks[id].next].start - @blocks[id].claim_end
}

fn Arena.gap(self, id: u32) -> ByteCount { @blocks[@blocks[id].next].start - @blocks[id].end }
