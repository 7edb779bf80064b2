// What headroom.stet's proofs need, and a rule that's about more than one call.

part of headroom

// Writing through `bytes` changes that buffer, and no other.
fn BufferHeap.overwrite(edit self, buffer: Buffer, bytes: [u8]) fails Problem {
  proved require @has_slot(buffer) and bytes.size == @contents(buffer).size

  claim if succeeds { @contents(buffer) == bytes }
  claim @keeps_others(old self, buffer)
  claim never panics
  claim terminates

  @bytes(buffer).copy_from(bytes)
}

// All that `append` and `grow` claim, except for what's in the new bytes.
spec fn BufferHeap.has_extended(self, before: BufferHeap, buffer: Buffer, count: Int) -> Bool {
  @arena.size_of(buffer.id) == before.arena.size_of(buffer.id) + count
    and (if before.is_within_claim(buffer, count) { @has_grown_in_claim(before, buffer, count) })
    and keeps_stages(@arena.blocks, before.arena.blocks)
    and @arena.only_adds_to(before.arena, buffer.id)
    and @disturbs_least(before, buffer, count)
    and (before.moves_for_hint(buffer, count) or @arena.stays_if_it_can(before.arena, buffer.id))
    and @has_given_prediction(before, buffer, count)
    and @has_given_hint(before, buffer, count)
    and @has_aged_hint(before, buffer, count)
    and identical(@extras.consumed, before.extras.consumed)
    and every id: u32 {
      id == buffer.id or @extras.hints.get(id) == before.extras.hints.get(id)
    }
}

// A growing buffer is smaller than its hint, and quick growth can't reach that or be the first
// since it was given.
spec fn BufferHeap.is_short_of_hint(self, id: u32) -> Bool {
  hint = @extras.hints.get(id)
  if hint.size == 0 or not @arena.is_growing(id) { return true }
  left = hint.size - @arena.size_of(id)
  left > 0 and @arena.blocks[id].quick_room <= if hint.is_new { 0 } else { left }
}
