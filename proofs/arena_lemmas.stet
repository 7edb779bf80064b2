// Lemmas that tie the arena's totals and gaps to the order of its blocks.

part of arena

// The total size of the blocks that come before this rank.
spec fn Arena.bytes_before(self, rank: Int) -> Int {
  total_before(@blocks, @order.ranks, rank, :bytes)
}

spec fn total_before(blocks: [Block], ranks: [Int], rank: Int, obstacle: Obstacle) -> Int {
  range_list(0, blocks.size).sum(id => part_before(blocks, ranks, rank, obstacle, id))
}

spec fn part_before(blocks: [Block], ranks: [Int], rank: Int, obstacle: Obstacle, id: Int) -> Int {
  if 0 <= id < blocks.size == ranks.size and ranks[id] < rank {
    blocks[id].end_of(obstacle) - blocks[id].start
  } else {
    0
  }
}

proof fn counts_one_more(arena: Arena, id: Int) {
  require arena.is_laid_out() and arena.is_linked(id)

  claim arena.bytes_before(arena.rank(id) + 1)
    == arena.bytes_before(arena.rank(id)) + arena.size_of(id)

  adds_one_part(arena, id, :bytes)
}

proof fn adds_one_part(arena: Arena, id: Int, obstacle: Obstacle) {
  require arena.is_laid_out() and arena.is_linked(id)

  spec blocks = arena.blocks
  spec ranks = arena.order.ranks
  claim total_before(blocks, ranks, ranks[id] + 1, obstacle)
    == total_before(blocks, ranks, ranks[id], obstacle)
      + blocks[id].end_of(obstacle)
      - blocks[id].start

  sum_differs_at(
    range_list(0, blocks.size),
    id,
    each => part_before(blocks, ranks, ranks[id] + 1, obstacle, each),
    each => part_before(blocks, ranks, ranks[id], obstacle, each),
  )
}

proof fn bytes_before_rises(arena: Arena, low: Int, high: Int) {
  require arena.is_laid_out() and low <= high

  claim arena.bytes_before(low) <= arena.bytes_before(high)
}

proof fn all_bytes_are_counted(arena: Arena) {
  require arena.is_laid_out()

  claim arena.bytes_before(0) == 0 and arena.bytes_before(arena.rank(tail)) == arena.used
}

proof fn claims_fit(arena: Arena) {
  require arena.is_laid_out()

  claim arena.used <= arena.reserved <= arena.capacity

  claims_fit_before(arena, tail)
  prove arena.reserved
    == total_before(arena.blocks, arena.order.ranks, arena.rank(tail), :bytes_and_claims)
}

proof fn claims_fit_before(arena: Arena, id: Int) {
  require arena.is_laid_out() and arena.is_linked(id)
  decreases arena.rank(id)

  claim total_before(arena.blocks, arena.order.ranks, arena.rank(id), :bytes_and_claims)
    <= arena.blocks[id].start

  if id != head {
    claims_fit_before(arena, arena.blocks[id].previous)
    adds_one_part(arena, arena.blocks[id].previous, :bytes_and_claims)
  }
}

spec fn Arena.has_owner_of(self, size: Int, obstacle: Obstacle) -> Bool {
  any owner in 0..@blocks.size {
    @owns_gap(owner) and @blocks[owner].end_of(obstacle) + size <= @limit(owner)
  }
}

// With no gap anywhere, each block would start right after the bytes of those before it.
proof fn some_gap_is_open(arena: Arena, id: Int) {
  require arena.is_laid_out() and arena.is_linked(id)
  decreases arena.rank(id)

  claim arena.blocks[id].start == arena.bytes_before(arena.rank(id))
    or arena.has_owner_of(1, :bytes)

  if id != head {
    some_gap_is_open(arena, arena.blocks[id].previous)
    counts_one_more(arena, arena.blocks[id].previous)
  }
}

// Unlinking a block turns its own place into a hole, and makes no other hole smaller.
proof fn hole_is_left(arena: Arena, before: Arena, id: u32) {
  require arena.is_valid()
    and before.is_valid()
    and id < before.blocks.size
    and arena.size_of(id) == 0
  require arena.capacity == before.capacity and leaves_others(arena.blocks, before.blocks, id)

  spec size = max(before.largest_hole(), before.own_hole(id))
  claim arena.largest_hole() >= size

  if size > 0 {
    measures_space(before, id, size)
    measures_space(arena, id, size)
    prove every at in 0..=arena.capacity - size {
      if is_clear(before.blocks, id, at, size, :bytes_and_claims) {
        is_clear(arena.blocks, nobody, at, size, :bytes_and_claims)
      }
    }
  }
}

// When a block's neighbor moves to a hole that's beside neither, the block's own place gains all
// the room that the neighbor had.
proof fn gains_neighbors_room(arena: Arena, before: Arena, id: u32, neighbor: u32, owner: u32) {
  require arena.is_valid() and before.is_valid() and arena.capacity == before.capacity
  require before.size_of(id) > 0 and before.size_of(neighbor) > 0 and before.owns_gap(owner)
  require neighbor == before.blocks[id].next or neighbor == before.blocks[id].previous
  require not before.is_beside(owner, id) and not before.is_beside(owner, neighbor)
  require leaves_others(arena.blocks, before.blocks, neighbor)
  require before.blocks[owner].claim_end <= arena.blocks[neighbor].start
    and arena.blocks[neighbor].claim_end <= before.limit(owner)

  claim arena.own_hole(id) >= before.own_hole(id) + before.room_of(neighbor)

  spec first = if neighbor == before.blocks[id].next { id } else { neighbor }
  spec from = before.blocks[before.blocks[first].previous].claim_end
  spec to = before.limit(before.blocks[first].next)
  prove before.limit(owner) <= from or to <= before.blocks[owner].claim_end
  prove arena.blocks[arena.blocks[id].previous].claim_end <= from
  prove arena.limit(id) >= to
}

// Ties the space that the claims speak of to what the code looks at.
proof fn measures_space(arena: Arena, id: u32, size: Int) {
  require arena.is_valid() and id < arena.blocks.size and size > 0

  claim arena.has_space_in_place(id, size)
    == (arena.size_of(id) > 0 and arena.blocks[id].start + size <= arena.limit(id))
  claim arena.has_space(nobody, size, :bytes_and_claims) == (size <= arena.largest_hole())
  claim arena.has_space(id, size, :bytes_and_claims)
    == (size <= max(arena.largest_hole(), arena.own_hole(id)))
  claim arena.has_space(nobody, size, :bytes) == arena.has_owner_of(size, :bytes)
  claim arena.has_space(id, size, :bytes)
    == (arena.has_owner_of(size, :bytes) or size <= arena.own_gap(id))

  space_has_owner(arena, size, :bytes_and_claims)
  space_is_own_or_elsewhere(arena, id, size, :bytes)
  space_is_own_or_elsewhere(arena, id, size, :bytes_and_claims)
}

// Any space that's clear of all the blocks is behind one of them.
proof fn space_has_owner(arena: Arena, size: Int, obstacle: Obstacle) {
  require arena.is_valid() and size > 0

  claim arena.has_space(nobody, size, obstacle) == arena.has_owner_of(size, obstacle)

  prove every at in 0..=arena.capacity - size {
    if is_clear(arena.blocks, nobody, at, size, obstacle) { arena.has_owner_of(size, obstacle) }
  } by {
    walk_to_owner(arena, head, at, size, obstacle)
  }

  prove every owner in 0..arena.blocks.size {
    if arena.owns_gap(owner) and arena.blocks[owner].end_of(obstacle) + size <= arena.limit(owner) {
      is_clear(arena.blocks, nobody, arena.blocks[owner].end_of(obstacle), size, obstacle)
    }
  }
}

// A stretch that's clear of the other blocks either overlaps this one's place, or is clear of it
// too.
proof fn space_is_own_or_elsewhere(arena: Arena, id: u32, size: Int, obstacle: Obstacle) {
  require arena.is_valid() and id < arena.blocks.size and size > 0

  spec front = arena.blocks[arena.blocks[id].previous].end_of(obstacle)
  spec fits_around = arena.size_of(id) > 0 and front + size <= arena.limit(id)
  claim arena.has_space(id, size, obstacle)
    == (fits_around or arena.has_space(nobody, size, obstacle))

  prove if fits_around { is_clear(arena.blocks, id, front, size, obstacle) }
  prove every at in 0..=arena.capacity - size {
    if is_clear(arena.blocks, id, at, size, obstacle) {
      fits_around or is_clear(arena.blocks, nobody, at, size, obstacle)
    }
  }
}

proof fn walk_to_owner(arena: Arena, from: Int, at: Int, size: Int, obstacle: Obstacle) {
  require arena.is_valid() and arena.owns_gap(from) and arena.blocks[from].end_of(obstacle) <= at
  require 0 < size <= arena.capacity - at and is_clear(arena.blocks, nobody, at, size, obstacle)
  decreases arena.rank(tail) - arena.rank(from)

  claim arena.has_owner_of(size, obstacle)

  if arena.limit(from) < at + size {
    walk_to_owner(arena, arena.blocks[from].next, at, size, obstacle)
  }
}
