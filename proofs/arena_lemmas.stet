// Lemmas that tie the arena's totals and gaps to the order of its blocks.

part of arena

// The total size of the blocks that come before this rank.
spec fn Arena.bytes_before(self, rank: Int) -> Int {
  total_before(@blocks, @order.ranks, rank, :bytes)
}

spec fn total_before(blocks: [Block], ranks: [Int], rank: Int, obstacle: Obstacle) -> Int {
  range_list(0, blocks.size).sum(id => part_before(blocks, ranks, rank, obstacle, id))
}

spec fn part_before(blocks: [Block], ranks: [Int], rank: Int, obstacle: Obstacle, id: Int) -> Int {
  if 0 <= id < blocks.size == ranks.size and ranks[id] < rank {
    blocks[id].end_of(obstacle) - blocks[id].start
  } else {
    0
  }
}

proof fn counts_one_more(arena: Arena, id: Int) {
  require arena.is_laid_out() and arena.is_linked(id)

  claim arena.bytes_before(arena.rank(id) + 1)
    == arena.bytes_before(arena.rank(id)) + arena.size_of(id)

  adds_one_part(arena, id, :bytes)
}

proof fn adds_one_part(arena: Arena, id: Int, obstacle: Obstacle) {
  require arena.is_laid_out() and arena.is_linked(id)

  spec blocks = arena.blocks
  spec ranks = arena.order.ranks
  claim total_before(blocks, ranks, ranks[id] + 1, obstacle)
    == total_before(blocks, ranks, ranks[id], obstacle)
      + blocks[id].end_of(obstacle)
      - blocks[id].start

  sum_differs_at(
    range_list(0, blocks.size),
    id,
    each => part_before(blocks, ranks, ranks[id] + 1, obstacle, each),
    each => part_before(blocks, ranks, ranks[id], obstacle, each),
  )
}

proof fn bytes_before_rises(arena: Arena, low: Int, high: Int) {
  require arena.is_laid_out() and low <= high

  claim arena.bytes_before(low) <= arena.bytes_before(high)
}

proof fn all_bytes_are_counted(arena: Arena) {
  require arena.is_laid_out()

  claim arena.bytes_before(0) == 0 and arena.bytes_before(arena.rank(tail)) == arena.used
}

proof fn claims_fit(arena: Arena) {
  require arena.is_laid_out()

  claim arena.used <= arena.reserved <= arena.capacity

  claims_fit_before(arena, tail)
  prove arena.reserved
    == total_before(arena.blocks, arena.order.ranks, arena.rank(tail), :bytes_and_claims)
}

proof fn claims_fit_before(arena: Arena, id: Int) {
  require arena.is_laid_out() and arena.is_linked(id)
  decreases arena.rank(id)

  claim total_before(arena.blocks, arena.order.ranks, arena.rank(id), :bytes_and_claims)
    <= arena.blocks[id].start

  if id != head {
    claims_fit_before(arena, arena.blocks[id].previous)
    adds_one_part(arena, arena.blocks[id].previous, :bytes_and_claims)
  }
}

spec fn Arena.has_owner_of(self, size: Int, obstacle: Obstacle) -> Bool {
  any owner in 0..@blocks.size {
    @owns_gap(owner) and @blocks[owner].end_of(obstacle) + size <= @limit(owner)
  }
}

// With no gap anywhere, each block would start right after the bytes of those before it.
proof fn some_gap_is_open(arena: Arena, id: Int) {
  require arena.is_laid_out() and arena.is_linked(id)
  decreases arena.rank(id)

  claim arena.blocks[id].start == arena.bytes_before(arena.rank(id))
    or arena.has_owner_of(1, :bytes)

  if id != head {
    some_gap_is_open(arena, arena.blocks[id].previous)
    counts_one_more(arena, arena.blocks[id].previous)
  }
}

// Once a block is unlinked, any space that there was for it is behind one of the others.
proof fn space_has_owner(arena: Arena, before: Arena, id: Int, size: Int, obstacle: Obstacle) {
  require arena.is_valid() and arena.size_of(id) == 0 and size > 0
  require arena.capacity == before.capacity and leaves_others(arena.blocks, before.blocks, id)

  claim if before.has_space(id, size, obstacle) { arena.has_owner_of(size, obstacle) }

  prove every at in 0..=arena.capacity - size {
    if is_clear(before.blocks, id, at, size, obstacle) { arena.has_owner_of(size, obstacle) }
  } by {
    walk_to_owner(arena, head, at, size, obstacle)
  }
}

// A stretch that's clear of the other blocks either overlaps this one's place, or is in a hole.
proof fn space_is_own_or_a_hole(arena: Arena, id: Int, size: Int) {
  require arena.is_valid() and arena.size_of(id) > 0 and size > 0

  spec fits_around = arena.blocks[arena.blocks[id].previous].claim_end + size <= arena.limit(id)
  claim if arena.has_space(id, size, :bytes_and_claims) {
    fits_around or arena.has_owner_of(size, :bytes_and_claims)
  }

  prove every at in 0..=arena.capacity - size {
    if is_clear(arena.blocks, id, at, size, :bytes_and_claims) {
      fits_around or arena.has_owner_of(size, :bytes_and_claims)
    }
  } by {
    if at + size <= arena.blocks[id].start or arena.blocks[id].claim_end <= at {
      walk_to_owner(arena, head, at, size, :bytes_and_claims)
    }
  }
}

proof fn holes_are_space(arena: Arena, id: Int, size: Int) {
  require arena.is_valid() and arena.size_of(id) > 0 and size > 0

  spec front = arena.blocks[arena.blocks[id].previous].claim_end
  claim if front + size <= arena.limit(id) or arena.has_owner_of(size, :bytes_and_claims) {
    arena.has_space(id, size, :bytes_and_claims)
  }

  prove if front + size <= arena.limit(id) {
    is_clear(arena.blocks, id, front, size, :bytes_and_claims)
  }

  prove every owner in 0..arena.blocks.size {
    if arena.owns_gap(owner) and arena.blocks[owner].claim_end + size <= arena.limit(owner) {
      is_clear(arena.blocks, id, arena.blocks[owner].claim_end, size, :bytes_and_claims)
    }
  }
}

proof fn walk_to_owner(arena: Arena, from: Int, at: Int, size: Int, obstacle: Obstacle) {
  require arena.is_valid() and arena.owns_gap(from) and arena.blocks[from].end_of(obstacle) <= at
  require 0 < size <= arena.capacity - at and is_clear(arena.blocks, nobody, at, size, obstacle)
  decreases arena.rank(tail) - arena.rank(from)

  claim arena.has_owner_of(size, obstacle)

  if arena.limit(from) < at + size {
    walk_to_owner(arena, arena.blocks[from].next, at, size, obstacle)
  }
}
