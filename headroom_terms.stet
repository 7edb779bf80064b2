// The terms in which headroom.stet's claims are written. They're never compiled.

part of headroom

// Nothing here looks at anybody's claim.
spec fn BufferHeap.accepts(self, buffer: Buffer, count: Int) -> Bool {
  @arena.blocks.get(buffer.id) is some(block)
    and block.generation == buffer.generation
    and block.stage is :growing
    and count <= @arena.free_bytes()
}

// A caller who is told of a shortage can trust its numbers, and that freeing enough will cure it.
spec fn BufferHeap.is_reason(self, problem: Problem, buffer: Buffer, count: Int) -> Bool {
  match problem {
    :freed => not @is_live(buffer)
    :finished => @is_live(buffer) and not @arena.is_growing(buffer.id)
    :out_of_space(short) =>
      @accepts(buffer, 0) and short.needed == count and short.available == @arena.free_bytes()
    :too_short(_) => false
  }
}

spec fn BufferHeap.holds(self, buffer: Buffer, count: Int) -> Bool {
  @is_live(buffer) and count <= @contents(buffer).size
}

spec fn BufferHeap.is_reason_not_to_shorten(
  self,
  problem: Problem,
  buffer: Buffer,
  requested: Int,
) -> Bool {
  if not @is_live(buffer) { return problem is :freed }
  problem is :too_short(over)
    and over.requested == requested
    and over.size == @contents(buffer).size
}

// What the buffer dropped is available, and it has no place if it's empty. No byte was written, and
// nobody else was disturbed.
spec fn BufferHeap.only_gives_back(self, before: BufferHeap, buffer: Buffer) -> Bool {
  dropped = before.contents(buffer).size - @contents(buffer).size
  @arena.free_bytes() == before.arena.free_bytes() + dropped
    and (if @contents(buffer).is_empty() { @arena.has_no_place(buffer.id) })
    and @arena.copies_and_takes_nothing(before.arena)
    and @keeps_others(before, buffer)
    and leaves_others(@arena.blocks, before.arena.blocks, buffer.id)
    and keeps_stages(@arena.blocks, before.arena.blocks)
}

spec fn BufferHeap.is_within_claim(self, buffer: Buffer, count: Int) -> Bool {
  @arena.blocks.get(buffer.id) is some(block) and block.end + count <= block.claim_end
}

// Every buffer starts where it did, and every claim ends where it did.
spec fn BufferHeap.has_layout_of(self, before: BufferHeap) -> Bool {
  @arena.blocks.size == before.arena.blocks.size and every id, block in @arena.blocks {
    block.start == before.arena.blocks[id].start
      and block.claim_end == before.arena.blocks[id].claim_end
  }
}

// Nothing has moved, and nothing was taken. No claim's end has changed either, unless it's this
// buffer's and a new hint has set it.
spec fn BufferHeap.has_grown_in_claim(
  self,
  before: BufferHeap,
  buffer: Buffer,
  count: Int,
) -> Bool {
  @arena.stays_put(before.arena, buffer.id)
    and (before.is_due_hint(buffer, count) or @has_layout_of(before))
}

spec fn BufferHeap.is_live(self, buffer: Buffer) -> Bool {
  @arena.blocks.get(buffer.id) is some(block)
    and block.generation == buffer.generation
    and block.stage is not :unused
}

// What `bytes` returns.
spec fn BufferHeap.contents(self, buffer: Buffer) -> [u8] { @arena.contents(buffer.id) }

// Every other buffer is still there, with the same bytes and hint, and can grow if it could before.
spec fn BufferHeap.keeps_others(self, before: BufferHeap, buffer: Buffer) -> Bool {
  every other: Buffer {
    if other.id != buffer.id {
      @is_live(other) == before.is_live(other)
        and @arena.is_growing(other.id) == before.arena.is_growing(other.id)
        and @contents(other) == before.contents(other)
        and @extras.hints.get(other.id) == before.extras.hints.get(other.id)
        and @extras.consumed.get(other.id) == before.extras.consumed.get(other.id)
    }
  }
}

// Growth within a claim disturbs nobody. Past it, what counts as a fit depends on the room that the
// buffer was expected to need.
spec fn BufferHeap.disturbs_least(self, before: BufferHeap, buffer: Buffer, count: Int) -> Bool {
  if before.is_within_claim(buffer, count) {
    return @arena.disturbs_nobody(before.arena, buffer.id)
  }

  size = before.arena.size_of(buffer.id) + count
  if not before.has_slot(buffer) or not (0 < size <= max_bytes) { return false }
  expected = if before.is_due_hint(buffer, count) {
    before.extras.hints.get(buffer.id).size
  } else {
    before.predict(buffer.label, size)
  }

  @arena.disturbs_least(before.arena, buffer.id, expected, before.extras.consumed.get(buffer.id))
}

// If this growth went past the buffer's claim and any hint, it was given the room that its label
// predicted. With too little history, that's the room that doubling would give.
spec fn BufferHeap.has_given_prediction(
  self,
  before: BufferHeap,
  buffer: Buffer,
  count: Int,
) -> Bool {
  if before.is_within_claim(buffer, count) or before.is_due_hint(buffer, count) { return true }
  size = before.arena.size_of(buffer.id) + count
  before.has_slot(buffer)
    and 0 < size <= max_bytes
    and @has_given_room(before, buffer, before.predict(buffer.label, size))
    and if before.lacks_history(buffer.label, size) {
      @has_given_room(before, buffer, doubled_size(size, @options.default_size))
    }
}

spec fn BufferHeap.has_given_room(self, before: BufferHeap, buffer: Buffer, expected: Int) -> Bool {
  @arena.has_given_room(before.arena, buffer.id, expected, before.extras.consumed.get(buffer.id))
}

// This growth adds a byte or more and doesn't go beyond the hint. It's the first since that was
// given, or it outgrows the claim.
spec fn BufferHeap.is_due_hint(self, buffer: Buffer, count: Int) -> Bool {
  hint = @extras.hints.get(buffer.id)
  count > 0
    and @arena.size_of(buffer.id) + count <= hint.size
    and (hint.is_new or not @is_within_claim(buffer, count))
}

spec fn BufferHeap.moves_for_hint(self, buffer: Buffer, count: Int) -> Bool {
  room = @extras.hints.get(buffer.id).size
  size = @arena.size_of(buffer.id) + count
  least = @arena.least_room(buffer.id, size, room, @extras.consumed.get(buffer.id))
  @is_due_hint(buffer, count)
    and not @is_within_claim(buffer, count)
    and not @arena.has_space_in_place(buffer.id, room)
    and @arena.has_fit(buffer.id, room, least, :bytes_and_claims)
}

// A hint that was due was given in full: in place if it fitted there, and otherwise in a hole.
// Failing that, the buffer grew as if the hint were its prediction.
spec fn BufferHeap.has_given_hint(self, before: BufferHeap, buffer: Buffer, count: Int) -> Bool {
  if not before.is_due_hint(buffer, count) { return true }
  room = before.extras.hints.get(buffer.id).size
  if before.arena.has_space_in_place(buffer.id, room) {
    @arena.room_of(buffer.id) == room and @arena.stays_put(before.arena, buffer.id)
  } else if before.moves_for_hint(buffer, count) {
    @arena.room_of(buffer.id) >= room and @has_given_room(before, buffer, room)
  } else if before.is_within_claim(buffer, count) {
    @has_layout_of(before)
  } else {
    @has_given_room(before, buffer, room)
  }
}

// After growth of a byte or more, a hint is no longer new. If it has been reached, it has ended.
spec fn BufferHeap.has_aged_hint(self, before: BufferHeap, buffer: Buffer, count: Int) -> Bool {
  (was, now) = (before.extras.hints.get(buffer.id), @extras.hints.get(buffer.id))
  if count == 0 {
    now == was
  } else if @arena.size_of(buffer.id) < was.size {
    now.size == was.size and not now.is_new
  } else {
    now.size == 0
  }
}

// Too few of this label's buffers have peaked at about this size or more.
spec fn BufferHeap.lacks_history(self, label: Label, size: Int) -> Bool {
  0 < size <= max_bytes
    and @histories.get(label.index) is some(history)
    and history.is_too_short(size, @options)
}

spec fn BufferHeap.largest_size_of(self, id: u32) -> Int {
  max(@extras.peaks.get(id), @arena.size_of(id))
}

// The buffer's label has recorded its largest size, unless it never held a byte or was finished
// before. No other label has changed.
spec fn BufferHeap.has_learned(self, before: BufferHeap, buffer: Buffer) -> Bool {
  size = before.largest_size_of(buffer.id)
  @histories.size == before.histories.size and every index, history in before.histories {
    if index == buffer.label.index
        and before.arena.is_growing(buffer.id)
        and 0 < size <= max_bytes {
      @histories[index].recorded == history.recorded + [class_of(size)]
    } else {
      identical(@histories[index], history)
    }
  }
}

// All that `append` and `grow` claim, except for what's in the new bytes.
spec fn BufferHeap.has_extended(self, before: BufferHeap, buffer: Buffer, count: Int) -> Bool {
  @arena.size_of(buffer.id) == before.arena.size_of(buffer.id) + count
    and (if before.is_within_claim(buffer, count) { @has_grown_in_claim(before, buffer, count) })
    and keeps_stages(@arena.blocks, before.arena.blocks)
    and @arena.only_adds_to(before.arena, buffer.id)
    and @disturbs_least(before, buffer, count)
    and (before.moves_for_hint(buffer, count) or @arena.stays_if_it_can(before.arena, buffer.id))
    and @has_given_prediction(before, buffer, count)
    and @has_given_hint(before, buffer, count)
    and @has_aged_hint(before, buffer, count)
    and identical(@extras.consumed, before.extras.consumed)
    and every id: u32 {
      id == buffer.id or @extras.hints.get(id) == before.extras.hints.get(id)
    }
}

// A growing buffer is smaller than its hint, and quick growth can't reach that or be the first
// since it was given.
spec fn BufferHeap.is_short_of_hint(self, id: u32) -> Bool {
  hint = @extras.hints.get(id)
  if hint.size == 0 or not @arena.is_growing(id) { return true }
  left = hint.size - @arena.size_of(id)
  left > 0 and @arena.blocks[id].quick_room <= if hint.is_new { 0 } else { left }
}
