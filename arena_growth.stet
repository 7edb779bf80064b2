// Chooses a place for a block that has outgrown its claim. It tries the hole behind the block, then
// any hole, then another block's claim, and last of all slides the neighbors.

part of arena

// Grows a block to `size` bytes, and claims as much as it can of the rest of `expected`. The new
// bytes hold whatever was there before. A block only moves if it has to, unless `expected` is a
// hint. Then it would have to move later, with more to copy, so it goes to any hole that holds it
// all. A block that has had bytes consumed may get more than `expected`.
pub fn Arena.grow_past_claim(
  edit self,
  id: u32,
  size: ByteCount,
  expected: ByteCount,
  is_hint: Bool = false,
  has_consumed: Bool = false,
) {
  require id < @blocks.size and @blocks[id].claim_end - @blocks[id].start < size <= expected
  require size - @blocks[id].size() <= @available()
  proved require @is_valid() and @is_growing(id)

  spec least_room = (old self).least_room(id, size, expected, has_consumed)
  spec has_hole = (old self).has_fit(id, expected, least_room, :bytes_and_claims)
  claim @is_valid() and keeps_stages(@blocks, old @blocks) and @blocks[id].is_gap_stale
  claim @size_of(id) == size
  claim @only_adds_to(old self, id)
  claim @disturbs_least(old self, id, expected, has_consumed)
  claim @stays_if_it_can(old self, id)
    or (is_hint and has_hole and not (old self).has_space_in_place(id, expected))
  claim if is_hint and has_hole { @room_of(id) >= expected }
  claim if is_hint and (old self).has_space_in_place(id, expected) {
    @room_of(id) == expected and @stays_put(old self, id)
  } else {
    @has_given_room(old self, id, expected, has_consumed)
  }

  claim adds_no_quick_room(@blocks, old @blocks)
  claim never panics except [Arena.tally]
  claim terminates

  proof measures_space(self, id, size)
  proof measures_space(self, id, expected)
  if is_hint and @fits_in_place(id, expected) {
    @resize(id, size, expected)
    return
  }

  // A block that's consumed as it grows creeps forward, and uses up room while its size stays the
  // same. So it needs room in proportion to what it would cost to move, whatever it's expected to
  // hold.
  held = @blocks[id].size()
  room = if has_consumed { max(expected, min(size + held / 2, max_bytes)) } else { expected }

  // With less than this, it would soon be copied again. But in a crowded memory, a slide gives
  // little more and copies the neighbors too, so only a block that creeps holds out for it.
  is_crowded = 4 * @used > 3 * @capacity
  least = if is_crowded and not has_consumed { size } else { min(max(size, held + held / 4), room) }

  prove room == @room_due(id, size, expected, has_consumed)
  prove least == @least_room(id, size, expected, has_consumed)
  proof measures_space(self, id, least)
  proof measures_space(self, id, room)
  stays = @fits_in_place(id, size) and not (is_hint and @has_hole(id, expected, least))
  if not stays { @make_room(id, size, least, room, has_consumed) }
  @resize(id, size, room)
}

// Puts a block where it can hold `size` bytes, and up to `expected` if that's to be had.
inline fn Arena.make_room(
  edit self,
  id: u32,
  size: ByteCount,
  least: ByteCount,
  expected: ByteCount,
  has_consumed: Bool,
) {
  proved require @is_valid() and @is_growing(id) and @size_of(id) < size <= least <= expected
  proved require size - @size_of(id) <= @free_bytes() and least <= size + @size_of(id)

  spec hole = (old self).largest_hole()
  spec own_hole = (old self).own_hole(id)
  claim @is_valid_but_for(id) and @owns_gap(id) and keeps_stages(@blocks, old @blocks)
  claim @size_of(id) == (old self).size_of(id) and @used == old @used
  claim @blocks[id].start + size <= @limit(id)
  claim keeps_other_sizes(@blocks, old @blocks, id) and @keeps_contents(old self, nobody)
  claim if max(hole, own_hole) >= least {
    @disturbs_nobody(old self, id)
      and @blocks[id].start + min(expected, max(hole, own_hole)) <= @limit(id)
  } else if hole >= size {
    @takes_no_claim(old self, id)
      and (@disturbs_nobody(old self, id)
        or (has_consumed and not (old self).fits_in_place(id, size)))
      and @blocks[id].start + hole <= @limit(id)
  } else if (old self).has_owner_of(size, :bytes) or (old self).own_gap(id) >= least {
    moves_no_others(@blocks, old @blocks, id) and cuts_one_claim(@blocks, old @blocks, id)
  }

  claim adds_no_quick_room(@blocks, old @blocks)
  claim never panics except [Arena.tally]

  // A creeping block may have to move, with no hole that's worth it.
  if has_consumed and not @fits_in_place(id, size) and not @has_hole(id, least, least) {
    if size <= @largest_hole() {
      @widen_own_hole(id, least)
      if @fits_in_place(id, least) { return }
    } else {
      // The cramped holes have been filled, so the hops between them ended without a merge.
      @cramped_bytes = 0
    }
  }

  if not @move_to_fit(id, size, least, expected) { @spread(id, size - @blocks[id].size()) }
}

// Moves a block to where it can hold `size` bytes: a hole if one fits, and otherwise a claim. Its
// own place only counts if that holds `least`. If nothing fits, this returns false and leaves the
// block where it was, or links an empty one where there's most room.
inline fn Arena.move_to_fit(
  edit self,
  id: u32,
  size: ByteCount,
  least: ByteCount,
  expected: ByteCount,
) -> Bool {
  proved require @is_valid() and @is_growing(id) and @size_of(id) < size <= least <= expected
  proved require size - @size_of(id) <= @free_bytes() and least <= size + @size_of(id)

  spec hole = (old self).largest_hole()
  spec own_hole = (old self).own_hole(id)
  claim @is_valid_but_for(id) and @owns_gap(id) and keeps_stages(@blocks, old @blocks)
  claim @size_of(id) == (old self).size_of(id) and @used == old @used
  claim moves_no_others(@blocks, old @blocks, id) and cuts_one_claim(@blocks, old @blocks, id)
  claim if result { @blocks[id].start + size <= @limit(id) }
  claim @keeps_contents(old self, nobody)
  claim if (old self).has_owner_of(size, :bytes) or (old self).own_gap(id) >= least { result }
  claim if hole >= size or own_hole >= least {
    result
      and @disturbs_nobody(old self, id)
      and @blocks[id].start + min(expected, max(hole, own_hole)) <= @limit(id)
  }

  claim adds_no_quick_room(@blocks, old @blocks)
  claim never panics except [Arena.tally]

  before = copy @blocks[id]
  if @has_hole(id, size, least) {
    // This comes before the search, since the block's own place may be part of what fits.
    if before.size() > 0 { @unlink(id) }
    proof hole_is_left(self, old self, id)
    owner = @hole_for(expected)
    @link(id, owner, @blocks[owner].claim_end, before.size())
  } else {
    var owner = @widest_gap()
    if @own_gap(id) >= max(least, @gap(owner) + 1) {
      owner = before.previous
    } else if @gap(owner) < size {
      if before.size() == 0 { @link(id, owner, @blocks[owner].claim_end, 0) }
      return false
    }

    if before.size() > 0 { @unlink(id) }
    @link(id, owner, @take_claim(owner, size, least, expected), before.size())
  }

  @copy_bytes(before.start, @blocks[id].start, before.size())
  true
}

// Makes room for `size` bytes at the far end of a gap, and returns where it starts. What's spare is
// shared with the owner, since a block with no room would be copied again on its next append. The
// block gets more than half only to make up `least`.
fn Arena.take_claim(
  edit self,
  owner: u32,
  size: ByteCount,
  least: ByteCount,
  expected: ByteCount,
) -> ByteCount {
  proved require @is_valid() and @owns_gap(owner) and size <= least <= expected
  proved require @blocks[owner].end + size <= @limit(owner)

  claim @is_valid_but_for(owner) and @blocks[owner].claim_end <= result <= @limit(owner) - size
  claim leaves_others(@blocks, old @blocks, owner)
  claim moves_no_others(@blocks, old @blocks, nobody) and keeps_stages(@blocks, old @blocks)
  claim adds_no_quick_room(@blocks, old @blocks)
  claim never panics except [Arena.tally]

  gap = @gap(owner)
  room = min(max(size + (gap - size) / 2, least), min(expected, gap))
  start = @blocks[@blocks[owner].next].start - room
  @cut_claim(owner, start)
  start
}
