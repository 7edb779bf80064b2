// The terms in which the heap's claims are written. They look at no link and no index, and are
// never compiled.

part of arena

// Stands in for an id where no block is to be left out.
const nobody = -1

// What `available` should be, without relying on the running total.
pub spec fn Arena.free_bytes(self) -> Int {
  @capacity - @blocks.sum(block => block.end - block.start)
}

pub spec fn Arena.has_all_memory(self) -> Bool { @memory.size == @capacity }

pub spec fn Arena.is_growing(self, id: Int) -> Bool {
  0 <= id < @blocks.size and @blocks[id].stage is :growing
}

pub spec fn Arena.size_of(self, id: Int) -> Int {
  if 0 <= id < @blocks.size { @blocks[id].end - @blocks[id].start } else { 0 }
}

// A block's size and its claim together.
pub spec fn Arena.room_of(self, id: Int) -> Int {
  if 0 <= id < @blocks.size { @blocks[id].claim_end - @blocks[id].start } else { 0 }
}

pub spec fn Arena.contents(self, id: Int) -> [u8] {
  if @blocks.get(id) is some(block) and block.start < block.end <= @memory.size {
    @memory[block.start..block.end]
  } else {
    []
  }
}

// Every block but this one holds just what it did.
pub spec fn Arena.keeps_contents(self, before: Arena, but: Int) -> Bool {
  every id in 0..before.blocks.size { id == but or @contents(id) == before.contents(id) }
}

// This block still starts with what it held, and the others hold just what they did.
pub spec fn Arena.only_adds_to(self, before: Arena, id: Int) -> Bool {
  @keeps_contents(before, id) and before.contents(id).is_prefix_of(@contents(id))
}

pub spec fn Arena.has_no_place(self, id: Int) -> Bool {
  @blocks.get(id) is some(block) and block.start == 0 and block.end == 0 and block.claim_end == 0
}

pub spec fn Arena.copies_and_takes_nothing(self, before: Arena) -> Bool {
  @memory == before.memory
    and @moves == before.moves
    and @bytes_copied == before.bytes_copied
    and @claim_bytes_taken == before.claim_bytes_taken
}

// The same handles work.
pub spec fn keeps_stages(now: [Block], before: [Block]) -> Bool {
  now.size == before.size and every id in 0..now.size {
    now[id].stage == before[id].stage and now[id].generation == before[id].generation
  }
}

// No block may grow quickly by more than it could.
pub spec fn adds_no_quick_room(now: [Block], before: [Block]) -> Bool {
  now.size == before.size
    and every id in 0..now.size { now[id].quick_room <= before[id].quick_room }
}

// Every block but this one has the same place and the same claim.
pub spec fn leaves_others(now: [Block], before: [Block], but: Int) -> Bool {
  now.size == before.size and every id in 0..now.size {
    id == but
      or (now[id].start == before[id].start
        and now[id].end == before[id].end
        and now[id].claim_end == before[id].claim_end)
  }
}

// Every block but this one has the same place, and a claim that's no longer.
pub spec fn moves_no_others(now: [Block], before: [Block], but: Int) -> Bool {
  now.size == before.size and every id in 0..now.size {
    id == but
      or (now[id].start == before[id].start
        and now[id].end == before[id].end
        and now[id].claim_end <= before[id].claim_end)
  }
}

// Apart from this block's, no more than one claim has changed.
spec fn cuts_one_claim(now: [Block], before: [Block], but: Int) -> Bool {
  now.size == before.size and every later in 0..now.size {
    every id in 0..later {
      id == but
        or later == but
        or now[id].claim_end == before[id].claim_end
        or now[later].claim_end == before[later].claim_end
    }
  }
}

// Every block but this one has the same size, and a claim that's no longer.
pub spec fn keeps_other_sizes(now: [Block], before: [Block], but: Int) -> Bool {
  now.size == before.size and every id in 0..now.size {
    id == but
      or (now[id].end - now[id].start == before[id].end - before[id].start
        and now[id].claim_end - now[id].end <= before[id].claim_end - before[id].end)
  }
}

// What a request has to stay clear of.
pub spec type Obstacle = bytes | bytes_and_claims

spec fn Block.end_of(self, obstacle: Obstacle) -> Int {
  if obstacle is :bytes { @end } else { @claim_end }
}

// Whether some stretch of the memory would hold this block at this size. Its own place counts as
// free.
spec fn Arena.has_space(self, id: Int, size: Int, obstacle: Obstacle) -> Bool {
  any at in 0..=@capacity - size { is_clear(@blocks, id, at, size, obstacle) }
}

// The same, but its own place only counts if that would hold `least` too.
pub spec fn Arena.has_fit(self, id: Int, size: Int, least: Int, obstacle: Obstacle) -> Bool {
  @has_space(nobody, size, obstacle) or @has_space(id, max(size, least), obstacle)
}

// Whether this block could have this size where it stands, clear of the others and their claims.
pub spec fn Arena.has_space_in_place(self, id: Int, size: Int) -> Bool {
  @blocks.get(id) is some(block)
    and block.start < block.end
    and block.start + size <= @capacity
    and is_clear(@blocks, id, block.start, size, :bytes_and_claims)
}

spec fn is_clear(blocks: [Block], id: Int, at: Int, size: Int, obstacle: Obstacle) -> Bool {
  every other, block in blocks {
    other == id
      or block.start == block.end
      or block.end_of(obstacle) <= at
      or at + size <= block.start
  }
}

pub spec fn Arena.disturbs_nobody(self, before: Arena, id: Int) -> Bool {
  leaves_others(@blocks, before.blocks, id) and @claim_bytes_taken == before.claim_bytes_taken
}

pub spec fn Arena.stays_put(self, before: Arena, id: Int) -> Bool {
  @disturbs_nobody(before, id)
    and 0 <= id < @blocks.size
    and @blocks[id].start == before.blocks[id].start
}

// Every block but this one has as long a claim as it had, wherever it is now.
spec fn Arena.takes_no_claim(self, before: Arena, but: Int) -> Bool {
  @claim_bytes_taken == before.claim_bytes_taken
    and @blocks.size == before.blocks.size
    and every id, was in before.blocks {
      id == but or @blocks[id].claim_end - @blocks[id].end == was.claim_end - was.end
    }
}

// A block that has grown took nobody's claim if a hole would have held it. It moved nobody either,
// unless it's a consumed block and every such hole was cramped. If just a claim would have held it,
// it took from only one, and moved nobody else.
pub spec fn Arena.disturbs_least(
  self,
  before: Arena,
  id: Int,
  expected: Int,
  has_consumed: Bool,
) -> Bool {
  size = @size_of(id)
  least = before.least_room(id, size, expected, has_consumed)
  keeps_other_sizes(@blocks, before.blocks, id)
    and if before.has_space_in_place(id, size) or before.has_space(id, least, :bytes_and_claims) {
      @disturbs_nobody(before, id)
    } else if before.has_space(nobody, size, :bytes_and_claims) {
      @takes_no_claim(before, id) and (has_consumed or @disturbs_nobody(before, id))
    } else if before.has_fit(id, size, least, :bytes) {
      moves_no_others(@blocks, before.blocks, id) and cuts_one_claim(@blocks, before.blocks, id)
    } else {
      true
    }
}

// A block that has grown is still where it was, if nobody's bytes were in its way.
pub spec fn Arena.stays_if_it_can(self, before: Arena, id: Int) -> Bool {
  @blocks.get(id) is some(now)
    and before.blocks.get(id) is some(was)
    and if was.start < was.end
        and was.start + @size_of(id) <= @capacity
        and is_clear(before.blocks, id, was.start, @size_of(id), :bytes) {
          now.start == was.start
        }
}

// A block that outgrows its claim to reach `size` is due room for what's expected of it. A
// consumed block is due room to add half as much again as it held, if that's more.
spec fn Arena.room_due(self, id: Int, size: Int, expected: Int, has_consumed: Bool) -> Int {
  if has_consumed { max(expected, min(size + @size_of(id) / 2, max_bytes)) } else { expected }
}

// The place that a block is leaving only counts if it has this much room. That's a quarter more
// than the block held, or else all that it's due. In a memory that's over three-quarters full, any
// room will do for a block that isn't consumed.
pub spec fn Arena.least_room(self, id: Int, size: Int, expected: Int, has_consumed: Bool) -> Int {
  if not has_consumed and 4 * @free_bytes() < @capacity { return size }
  min(max(size, @size_of(id) + @size_of(id) / 4), @room_due(id, size, expected, has_consumed))
}

// A block that has outgrown its claim got the room that it was due, and no more. Failing that, it
// got what's expected of it.
pub spec fn Arena.has_given_room(
  self,
  before: Arena,
  id: Int,
  expected: Int,
  has_consumed: Bool,
) -> Bool {
  room = before.room_due(id, @size_of(id), expected, has_consumed)
  least = before.least_room(id, @size_of(id), expected, has_consumed)
  @room_of(id) <= room
    and @has_room_for(before, id, room, least)
    and @has_room_for(before, id, expected, least)
}

// A block now holds and claims at least `room` bytes in all, unless the next block or the end of
// the memory is in the way. If it was put somewhere new, that's only so when no hole had the room.
spec fn Arena.has_room_for(self, before: Arena, id: Int, room: Int, least: Int) -> Bool {
  @blocks.get(id) is some(now)
    and before.blocks.get(id) is some(was)
    and (now.claim_end >= now.start + room
      or (@is_taken(now.claim_end)
        and ((was.start < was.end and now.start == was.start)
          or not before.has_fit(id, room, least, :bytes_and_claims))))
}

spec fn Arena.is_taken(self, at: Int) -> Bool {
  at == @capacity or any block in @blocks { block.start == at < block.end }
}
