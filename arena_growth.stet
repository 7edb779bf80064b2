// Chooses a place for a block that has outgrown its claim. It tries the hole behind the block, then
// any hole, then another block's claim, and last of all slides the neighbors.

part of arena

// Grows a block to the size that's requested, and claims as much as it can of the room that it's
// due. The new bytes hold whatever was there before.
pub fn Arena.grow_past_claim(edit self, id: u32, request: Request) {
  require id < @blocks.size
    and @blocks[id].claim_end - @blocks[id].start < request.size <= request.expected
  require request.size - @blocks[id].size() <= @available()
  proved require @is_valid() and @is_growing(id)

  spec size = request.size
  spec expected = request.expected
  spec is_hint = request.is_hint
  spec has_consumed = request.has_consumed
  spec least_room = (old self).least_room(id, size, expected, has_consumed)
  spec has_hole = (old self).has_fit(id, expected, least_room, :bytes_and_claims)
  claim @is_valid() and keeps_stages(@blocks, old @blocks) and @blocks[id].is_gap_stale
  claim @size_of(id) == size
  claim @only_adds_to(old self, id)
  claim @disturbs_least(old self, id, expected, has_consumed)
  claim @stays_if_it_can(old self, id)
    or (is_hint and has_hole and not (old self).has_space_in_place(id, expected))
  claim if is_hint and has_hole { @room_of(id) >= expected }
  claim if is_hint and (old self).has_space_in_place(id, expected) {
    @room_of(id) == expected and @stays_put(old self, id)
  } else {
    @has_given_room(old self, id, expected, has_consumed)
  }

  claim adds_no_quick_room(@blocks, old @blocks)
  claim never panics except [Arena.tally]
  claim terminates

  proof measures_space(self, id, size)
  proof measures_space(self, id, expected)
  if request.is_hint and @fits_in_place(id, request.expected) {
    @resize(id, request.size, request.expected)
    return
  }

  need = request.need(@blocks[id].size(), is_crowded(@used, @capacity))
  prove need.room_due == @room_due(id, size, expected, has_consumed)
  prove need.least_room == least_room
  proof measures_space(self, id, need.least_room)
  proof measures_space(self, id, need.room_due)
  prove has_hole == @has_hole(id, expected, need.least_room)

  // A hinted block would have to move later, with more to copy, so it goes to any hole that holds
  // its hint. Any other block only moves if it has to.
  stays = @fits_in_place(id, need.size)
    and not (request.is_hint and @has_hole(id, request.expected, need.least_room))
  if not stays { @make_room(id, need) }
  @resize(id, need.size, need.room_due)
}

// Puts a block where it can hold its new size, and all the room that it's due if that's to be had.
inline fn Arena.make_room(edit self, id: u32, need: Need) {
  proved require @is_valid() and @is_growing(id) and @size_of(id) < need.size
  proved require need.size - @size_of(id) <= @free_bytes()
    and need.least_room <= need.size + @size_of(id)

  spec hole = (old self).largest_hole()
  spec own_hole = (old self).own_hole(id)
  claim @is_valid_but_for(id) and @owns_gap(id) and keeps_stages(@blocks, old @blocks)
  claim @size_of(id) == (old self).size_of(id) and @used == old @used
  claim @blocks[id].start + need.size <= @limit(id)
  claim keeps_other_sizes(@blocks, old @blocks, id) and @keeps_contents(old self, nobody)
  claim if max(hole, own_hole) >= need.least_room {
    @disturbs_nobody(old self, id)
      and @blocks[id].start + min(need.room_due, max(hole, own_hole)) <= @limit(id)
  } else if hole >= need.size {
    @takes_no_claim(old self, id)
      and (@disturbs_nobody(old self, id)
        or (need.may_widen and not (old self).fits_in_place(id, need.size)))
      and @blocks[id].start + hole <= @limit(id)
  } else if (old self).has_owner_of(need.size, :bytes)
      or (old self).own_gap(id) >= need.least_room {
    moves_no_others(@blocks, old @blocks, id) and cuts_one_claim(@blocks, old @blocks, id)
  }

  claim adds_no_quick_room(@blocks, old @blocks)
  claim never panics except [Arena.tally]

  if need.may_widen
      and not @fits_in_place(id, need.size)
      and not @has_hole(id, need.least_room, need.least_room) {
    @widen_own_hole(id, need)
    if @fits_in_place(id, need.least_room) { return }
  }

  if not @move_to_fit(id, need) { @spread(id, need.size - @blocks[id].size()) }
}

// Moves a block to a hole if one fits, and otherwise to a claim. If nothing fits, this returns
// false and leaves the block where it was, or links an empty one where there's most room.
inline fn Arena.move_to_fit(edit self, id: u32, need: Need) -> Bool {
  proved require @is_valid() and @is_growing(id) and @size_of(id) < need.size
  proved require need.size - @size_of(id) <= @free_bytes()
    and need.least_room <= need.size + @size_of(id)

  spec hole = (old self).largest_hole()
  spec own_hole = (old self).own_hole(id)
  claim @is_valid_but_for(id) and @owns_gap(id) and keeps_stages(@blocks, old @blocks)
  claim @size_of(id) == (old self).size_of(id) and @used == old @used
  claim moves_no_others(@blocks, old @blocks, id) and cuts_one_claim(@blocks, old @blocks, id)
  claim if result { @blocks[id].start + need.size <= @limit(id) }
  claim @keeps_contents(old self, nobody)
  claim if (old self).has_owner_of(need.size, :bytes) or (old self).own_gap(id) >= need.least_room {
    result
  }

  claim if hole >= need.size or own_hole >= need.least_room {
    result
      and @disturbs_nobody(old self, id)
      and @blocks[id].start + min(need.room_due, max(hole, own_hole)) <= @limit(id)
  }

  claim adds_no_quick_room(@blocks, old @blocks)
  claim never panics except [Arena.tally]

  before = copy @blocks[id]
  if @has_hole(id, need.size, need.least_room) {
    // This comes before the search, since the block's own place may be part of what fits.
    if before.size() > 0 { @unlink(id) }
    proof hole_is_left(self, old self, id)
    owner = @hole_for(need.room_due)
    @link(id, owner, @blocks[owner].claim_end, before.size())
  } else {
    var owner = @widest_gap()
    if @own_gap(id) >= max(need.least_room, @gap(owner) + 1) {
      owner = before.previous
    } else if @gap(owner) < need.size {
      if before.size() == 0 { @link(id, owner, @blocks[owner].claim_end, 0) }
      return false
    }

    if before.size() > 0 { @unlink(id) }
    @link(id, owner, @take_claim(owner, need), before.size())
  }

  @move_bytes(before.start, @blocks[id].start, before.size())
  true
}

// Makes room for a block at the far end of another's gap, and returns where that room starts.
fn Arena.take_claim(edit self, owner: u32, need: Need) -> ByteCount {
  proved require @is_valid() and @owns_gap(owner)
  proved require @blocks[owner].end + need.size <= @limit(owner)

  claim @is_valid_but_for(owner) and @blocks[owner].claim_end <= result <= @limit(owner) - need.size
  claim leaves_others(@blocks, old @blocks, owner)
  claim moves_no_others(@blocks, old @blocks, nobody) and keeps_stages(@blocks, old @blocks)
  claim adds_no_quick_room(@blocks, old @blocks)
  claim never panics except [Arena.tally]

  start = @blocks[@blocks[owner].next].start - need.room_in_gap(@gap(owner))
  @cut_claim(owner, start)
  start
}
