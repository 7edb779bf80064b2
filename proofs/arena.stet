// What it means for an arena to be valid, and the lemmas that arena.stet's proofs use.

part of arena

// Each linked block's position in order of address, from 0 for the head. The others have -1.
spec data Order { ranks: List<Int> }

spec fn Order.linking(self, id: Int, rank: Int) -> Order {
  require 0 <= id < @ranks.size

  Order {
    ranks: @ranks.map(each => if each >= rank { each + 1 } else { each }).with_item_at(id, rank),
  }
}

spec fn Order.unlinking(self, id: Int) -> Order {
  require 0 <= id < @ranks.size

  Order {
    ranks: @ranks.map(each => if each > @ranks[id] { each - 1 } else { each }).with_item_at(id, -1),
  }
}

// This holds between any two calls from another module.
pub spec fn Arena.is_valid(self) -> Bool { @is_valid_but_for(-1) }

// While a block is being placed, it may be linked though it's empty, and may not be indexed.
spec fn Arena.is_valid_but_for(self, placing: Int) -> Bool {
  @is_laid_out() and is_covered(@blocks, @memory.size) and @is_settled_but_for(placing)
}

spec fn Arena.is_laid_out(self) -> Bool {
  is_chain(@blocks, @order.ranks)
    and is_in_order(@blocks, @order.ranks, @capacity)
    and has_vacancies(@blocks, @vacant)
    and lists_stale_gaps(@blocks, @stale_gaps)
    and (every block in @blocks { has_safe_quick_room(block) })
    and @used == @blocks.sum(block => block.end - block.start)
    and @reserved == @blocks.sum(block => block.claim_end - block.start)
    and @used <= @capacity
    and @memory.size <= @capacity
}

// The links agree with the ranks.
spec fn is_chain(blocks: [Block], ranks: [Int]) -> Bool {
  blocks.size == ranks.size
    and 2 <= blocks.size <= 1 << 32
    and ranks[head] == 0
    and ranks[tail] > 0
    and (every rank in ranks { -1 <= rank <= ranks[tail] })
    and (every block in blocks { block.next < blocks.size and block.previous < blocks.size })
    and (every id, block in blocks {
      if ranks[id] >= 0 and id != tail { ranks[block.next] == ranks[id] + 1 }
    })
    and (every id, block in blocks {
      if ranks[id] > 0 { ranks[block.previous] == ranks[id] - 1 }
    })
    and every a in 0..ranks.size {
      every b in 0..ranks.size {
        if ranks[a] >= 0 and ranks[a] == ranks[b] { a == b }
      }
    }
}

// Each linked block's claim ends before the later blocks start, and the others are empty.
spec fn is_in_order(blocks: [Block], ranks: [Int], capacity: Int) -> Bool {
  2 <= blocks.size == ranks.size
    and blocks[head].claim_end == 0
    and blocks[tail].start == capacity
    and (every id, block in blocks {
      block.start <= block.end <= block.claim_end <= if ranks[id] >= 0 { capacity } else { 0 }
    })
    and every a in 0..blocks.size {
      every b in 0..blocks.size {
        if 0 <= ranks[a] < ranks[b] { blocks[a].claim_end <= blocks[b].start }
      }
    }
}

// An id that's handed out is one that nobody else has.
spec fn has_vacancies(blocks: [Block], vacant: [u32]) -> Bool {
  (every id, block in blocks {
    if block.stage is :unused {
      block.start == block.end
    } else {
      id > tail and block.generation < last_generation
    }
  })
    and vacant.all_distinct(id => id)
    and every id in vacant {
      tail < id < blocks.size
        and blocks[id].stage is :unused
        and blocks[id].generation < last_generation
    }
}

spec fn lists_stale_gaps(blocks: [Block], stale_gaps: [u32]) -> Bool {
  (every id in stale_gaps { id < blocks.size }) and every id, block in blocks {
    if block.is_gap_stale {
      any each in stale_gaps { each == id }
    }
  }
}

// Quick growth stays within the claim, and changes no gap that the index is trusted for.
spec fn has_safe_quick_room(block: Block) -> Bool {
  block.quick_room == 0
    or (block.is_gap_stale and block.end + block.quick_room - 1 <= block.claim_end)
}

// The memory has every block's bytes, and all that quick growth could add to them.
spec fn is_covered(blocks: [Block], memory_size: Int) -> Bool {
  every block in blocks {
    block.start == block.end or block.end + max(block.quick_room - 1, 0) <= memory_size
  }
}

spec fn Arena.is_settled_but_for(self, placing: Int) -> Bool {
  (every id in 2..@blocks.size {
    id == placing or @is_linked(id) == (@blocks[id].start < @blocks[id].end)
  }) and every id: u32 { id == placing or @is_indexed(id) }
}

spec fn Arena.is_indexed(self, id: Int) -> Bool {
  if @owns_gap(id) {
    @holes.size_of(id) == @limit(id) - @blocks[id].claim_end
      and (@blocks[id].is_gap_stale or @gaps.size_of(id) == @limit(id) - @blocks[id].end)
  } else {
    @holes.size_of(id) == 0
      and (@gaps.size_of(id) == 0 or (0 <= id < @blocks.size and @blocks[id].is_gap_stale))
  }
}

spec fn Arena.rank(self, id: Int) -> Int {
  if 0 <= id < @order.ranks.size { @order.ranks[id] } else { -1 }
}

spec fn Arena.is_linked(self, id: Int) -> Bool { 0 <= id < @blocks.size and @rank(id) >= 0 }
spec fn Arena.owns_gap(self, id: Int) -> Bool { @is_linked(id) and id != tail }

// Where the block after this one starts.
spec fn Arena.limit(self, id: Int) -> Int {
  if 0 <= id < @blocks.size and @blocks[id].next < @blocks.size {
    @blocks[@blocks[id].next].start
  } else {
    0
  }
}

// Every block but this one has the same place and the same claim.
pub spec fn leaves_others(now: [Block], before: [Block], but: Int) -> Bool {
  now.size == before.size and every id in 0..now.size {
    id == but
      or (now[id].start == before[id].start
        and now[id].end == before[id].end
        and now[id].claim_end == before[id].claim_end)
  }
}

// Every block but this one has the same place, and a claim that's no longer.
pub spec fn moves_no_others(now: [Block], before: [Block], but: Int) -> Bool {
  now.size == before.size and every id in 0..now.size {
    id == but
      or (now[id].start == before[id].start
        and now[id].end == before[id].end
        and now[id].claim_end <= before[id].claim_end)
  }
}

// Every block but this one has the same size, and a claim that's no longer.
pub spec fn keeps_other_sizes(now: [Block], before: [Block], but: Int) -> Bool {
  now.size == before.size and every id in 0..now.size {
    id == but
      or (now[id].end - now[id].start == before[id].end - before[id].start
        and now[id].claim_end - now[id].end <= before[id].claim_end - before[id].end)
  }
}

// The same handles work.
pub spec fn keeps_stages(now: [Block], before: [Block]) -> Bool {
  now.size == before.size and every id in 0..now.size {
    now[id].stage == before[id].stage and now[id].generation == before[id].generation
  }
}

pub spec fn Arena.is_growing(self, id: Int) -> Bool {
  0 <= id < @blocks.size and @blocks[id].stage is :growing
}

pub spec fn Arena.size_of(self, id: Int) -> Int {
  if 0 <= id < @blocks.size { @blocks[id].end - @blocks[id].start } else { 0 }
}

spec fn Block.moved_to(self, start: Int) -> Block {
  require 0 <= start and @start <= @end <= @claim_end and start + @claim_end - @start <= 1 << 48

  Block { ..self, start, end: start + @end - @start, claim_end: start + @claim_end - @start }
}

spec fn only_marks_gaps(now: [Block], before: [Block]) -> Bool {
  now.size == before.size and every id in 0..now.size {
    now[id] == before[id] or now[id] == Block { ..before[id], is_gap_stale: true }
  }
}

// The total size of the blocks that come before this rank.
spec fn Arena.bytes_before(self, rank: Int) -> Int {
  total_before(@blocks, @order.ranks, rank, :bytes)
}

spec fn total_before(blocks: [Block], ranks: [Int], rank: Int, obstacle: Obstacle) -> Int {
  range_list(0, blocks.size).sum(id => part_before(blocks, ranks, rank, obstacle, id))
}

spec fn part_before(blocks: [Block], ranks: [Int], rank: Int, obstacle: Obstacle, id: Int) -> Int {
  if 0 <= id < blocks.size == ranks.size and ranks[id] < rank {
    blocks[id].end_of(obstacle) - blocks[id].start
  } else {
    0
  }
}

// The window has this block in it, and its totals are right.
spec fn Arena.is_window(self, window: Window, id: Int) -> Bool {
  @owns_gap(window.first)
    and @owns_gap(window.last)
    and @rank(window.first) <= @rank(id) <= @rank(window.last)
    and window.length == @rank(window.last) + 1 - @rank(window.first)
    and window.bytes == @bytes_before(@rank(window.last) + 1) - @bytes_before(@rank(window.first))
    and window.bytes + window.free == @limit(window.last) - @blocks[window.first].start
    and window.length <= window.bytes + 1 + Int(window.first == head)
    and window.bytes >= 0
    and window.free >= 0
}

proof fn counts_one_more(arena: Arena, id: Int) {
  require arena.is_laid_out() and arena.is_linked(id)

  claim arena.bytes_before(arena.rank(id) + 1)
    == arena.bytes_before(arena.rank(id)) + arena.size_of(id)

  adds_one_part(arena, id, :bytes)
}

proof fn adds_one_part(arena: Arena, id: Int, obstacle: Obstacle) {
  require arena.is_laid_out() and arena.is_linked(id)

  spec blocks = arena.blocks
  spec ranks = arena.order.ranks
  claim total_before(blocks, ranks, ranks[id] + 1, obstacle)
    == total_before(blocks, ranks, ranks[id], obstacle)
      + blocks[id].end_of(obstacle)
      - blocks[id].start

  sum_differs_at(
    range_list(0, blocks.size),
    id,
    each => part_before(blocks, ranks, ranks[id] + 1, obstacle, each),
    each => part_before(blocks, ranks, ranks[id], obstacle, each),
  )
}

proof fn bytes_before_rises(arena: Arena, low: Int, high: Int) {
  require arena.is_laid_out() and low <= high

  claim arena.bytes_before(low) <= arena.bytes_before(high)
}

proof fn claims_fit_before(arena: Arena, id: Int) {
  require arena.is_laid_out() and arena.is_linked(id)
  decreases arena.rank(id)

  claim total_before(arena.blocks, arena.order.ranks, arena.rank(id), :bytes_and_claims)
    <= arena.blocks[id].start

  if id != head {
    claims_fit_before(arena, arena.blocks[id].previous)
    adds_one_part(arena, arena.blocks[id].previous, :bytes_and_claims)
  }
}

proof fn claims_fit(arena: Arena) {
  require arena.is_laid_out()

  claim arena.used <= arena.reserved <= arena.capacity

  claims_fit_before(arena, tail)
  prove arena.reserved
    == total_before(arena.blocks, arena.order.ranks, arena.rank(tail), :bytes_and_claims)
}

proof fn shares_are_within(amount: Int, weights: [Int], total: Int) {
  require amount >= 0 and total > 0 and every weight in weights { weight >= 0 }

  claim weights.map(weight => amount * weight / total).sum() * total <= amount * weights.sum()

  if weights.size > 0 {
    shares_are_within(amount, weights[..weights.size - 1], total)
  }
}

spec fn Arena.end_of(self, target: Target) -> Int {
  target.start + @size_of(target.id) + target.gap
}

spec fn Arena.are_apart(self, targets: [Target]) -> Bool {
  every later in 0..targets.size {
    every earlier in 0..later { @end_of(targets[earlier]) <= targets[later].start }
  }
}

// The targets are for a run of neighbors, and share out the same stretch of memory in the same
// order. The first stays where it is, so the hole in front of it doesn't change.
spec fn Arena.is_plan(self, targets: [Target]) -> Bool {
  targets.size > 0
    and (every k, target in targets {
      @owns_gap(target.id)
        and @rank(target.id) == @rank(targets[0].id) + k
        and target.gap >= 0
        and targets[0].start <= target.start
        and @end_of(target) <= @limit(targets[targets.size - 1].id)
    })
    and targets[0].start == @blocks[targets[0].id].start
    and @are_apart(targets)
}

spec fn Arena.is_planned(self, targets: [Target], id: Int) -> Bool {
  targets.size > 0 and 0 <= @rank(id) - @rank(targets[0].id) < targets.size
}

// The block's claim is no longer than the gap that it's to have.
spec fn Arena.fits(self, target: Target) -> Bool {
  target.id < @blocks.size
    and @blocks[target.id].claim_end - @blocks[target.id].end <= target.gap
    and @blocks[target.id].quick_room == 0
}

spec fn Arena.is_ready_for(self, targets: [Target]) -> Bool {
  @is_plan(targets) and every target in targets { @fits(target) }
}

// Only the places and claims of the planned blocks have changed.
spec fn Arena.differs_within(self, before: Arena, targets: [Target]) -> Bool {
  @order == before.order
    and keeps_other_sizes(@blocks, before.blocks, -1)
    and keeps_stages(@blocks, before.blocks)
    and every id, block in @blocks {
      block.next == before.blocks[id].next
        and (@is_planned(targets, id) or block == before.blocks[id])
    }
}

spec fn Arena.is_sliding(self, before: Arena, targets: [Target]) -> Bool {
  @is_laid_out()
    and is_covered(@blocks, @memory.size)
    and @is_ready_for(targets)
    and @differs_within(before, targets)
    and every target in targets { target.start + @size_of(target.id) <= @memory.size }
}

proof fn neighbors_in_plan(arena: Arena, targets: [Target], k: Int) {
  require arena.is_laid_out() and arena.is_plan(targets) and 0 <= k < targets.size

  claim k == 0 or arena.blocks[targets[k].id].previous == targets[k - 1].id
  claim k + 1 == targets.size or arena.blocks[targets[k].id].next == targets[k + 1].id
}

proof fn item_is_within_sum(items: [Int], at: Int) {
  require 0 <= at < items.size and every item in items { item >= 0 }

  claim items[at] <= items.sum()
}

pub spec fn Arena.contents(self, id: Int) -> [u8] {
  if @blocks.get(id) is some(block) and block.start < block.end <= @memory.size {
    @memory[block.start..block.end]
  } else {
    []
  }
}

// Every block but this one holds just what it did.
pub spec fn Arena.keeps_contents(self, before: Arena, but: Int) -> Bool {
  every id in 0..before.blocks.size { id == but or @contents(id) == before.contents(id) }
}

// Every block still starts with what it held, and the others have no more than that.
pub spec fn Arena.only_adds_to(self, before: Arena, id: Int) -> Bool {
  @keeps_contents(before, id) and before.contents(id).is_prefix_of(@contents(id))
}

// What a request has to stay clear of.
pub spec type Obstacle = bytes | bytes_and_claims

spec fn Block.end_of(self, obstacle: Obstacle) -> Int {
  if obstacle is :bytes { @end } else { @claim_end }
}

// Whether some stretch of the memory would hold this block at this size. It looks at no link and no
// index.
pub spec fn Arena.has_space(self, id: Int, size: Int, obstacle: Obstacle) -> Bool {
  any at in 0..=@capacity - size { is_clear(@blocks, id, at, size, obstacle) }
}

spec fn is_clear(blocks: [Block], id: Int, at: Int, size: Int, obstacle: Obstacle) -> Bool {
  every other, block in blocks {
    other == id
      or block.start == block.end
      or block.end_of(obstacle) <= at
      or at + size <= block.start
  }
}

// Once a block is unlinked, any space that there was for it is behind one of the others.
proof fn space_has_owner(arena: Arena, before: Arena, id: Int, size: Int, obstacle: Obstacle) {
  require arena.is_valid() and arena.size_of(id) == 0 and size > 0
  require arena.capacity == before.capacity and leaves_others(arena.blocks, before.blocks, id)

  claim if before.has_space(id, size, obstacle) { arena.has_owner_of(size, obstacle) }

  prove every at in 0..=arena.capacity - size {
    if is_clear(before.blocks, id, at, size, obstacle) { arena.has_owner_of(size, obstacle) }
  } by {
    walk_to_owner(arena, head, at, size, obstacle)
  }
}

spec fn Arena.has_owner_of(self, size: Int, obstacle: Obstacle) -> Bool {
  any owner in 0..@blocks.size {
    @owns_gap(owner) and @blocks[owner].end_of(obstacle) + size <= @limit(owner)
  }
}

proof fn walk_to_owner(arena: Arena, from: Int, at: Int, size: Int, obstacle: Obstacle) {
  require arena.is_valid() and arena.owns_gap(from) and arena.blocks[from].end_of(obstacle) <= at
  require 0 < size <= arena.capacity - at and is_clear(arena.blocks, -1, at, size, obstacle)
  decreases arena.rank(tail) - arena.rank(from)

  claim arena.has_owner_of(size, obstacle)

  if arena.limit(from) < at + size {
    walk_to_owner(arena, arena.blocks[from].next, at, size, obstacle)
  }
}

// A block that has grown took nobody's claim if a hole would have held it, and moved nobody else if
// a claim would have.
pub spec fn Arena.disturbs_least(self, before: Arena, id: Int) -> Bool {
  (if before.has_space(id, @size_of(id), :bytes_and_claims) {
    leaves_others(@blocks, before.blocks, id) and @claim_bytes_taken == before.claim_bytes_taken
  })
    and (if before.has_space(id, @size_of(id), :bytes) {
      moves_no_others(@blocks, before.blocks, id)
    })
    and keeps_other_sizes(@blocks, before.blocks, id)
}

// A block that has outgrown its claim now holds and claims `room` bytes in all, unless the next
// block or the end of the memory is in the way. If it was put somewhere new, that's only so when no
// hole had the room.
pub spec fn Arena.has_given_room(self, before: Arena, id: Int, room: Int) -> Bool {
  @blocks.get(id) is some(now)
    and before.blocks.get(id) is some(was)
    and now.claim_end <= now.start + room
    and (now.claim_end == now.start + room
      or (@is_taken(now.claim_end)
        and ((was.start < was.end and now.start == was.start)
          or not before.has_space(id, room, :bytes_and_claims))))
}

spec fn Arena.is_taken(self, at: Int) -> Bool {
  at == @capacity or any block in @blocks { block.start == at < block.end }
}

proof fn all_bytes_are_counted(arena: Arena) {
  require arena.is_laid_out()

  claim arena.bytes_before(0) == 0 and arena.bytes_before(arena.rank(tail)) == arena.used
}

proof fn some_gap_is_open(arena: Arena, id: Int) {
  require arena.is_laid_out() and arena.is_linked(id)
  decreases arena.rank(id)

  claim arena.blocks[id].start == arena.bytes_before(arena.rank(id))
    or arena.has_owner_of(1, :bytes)

  if id != head {
    some_gap_is_open(arena, arena.blocks[id].previous)
    counts_one_more(arena, arena.blocks[id].previous)
  }
}

proof fn weights_are_within(arena: Arena, ids: [u32], weights: [Int], even_weight: Int) {
  require weights.size == ids.size
  require every i, id in ids { weights[i] <= even_weight + arena.size_of(id) }

  claim weights.sum() <= even_weight * ids.size + ids.sum(id => arena.size_of(id))

  if ids.size > 0 {
    weights_are_within(arena, ids[..ids.size - 1], weights[..ids.size - 1], even_weight)
  }
}
