// A consumed block that barely fits a hole leaves another such hole behind it, and could hop
// between the two forever. It may take no claim while one fits, so this moves its neighbors, claims
// and all, to merge other holes with its own.

part of arena

// A merge may copy this many times what the cramped moves before it have.
const merge_budget = 4

// A merge gathers holes until they come to this much of what it copies.
const merge_yield = Fraction { numerator: 1, denominator: 4 }

// What consumed blocks have copied in moves to cramped holes, since those holes were last merged or
// filled. It can't reach the size of the largest memory, since that would pay for any merge.
type CrampedBytes = ByteCount where it < max_bytes

// Call this when a consumed block has to move, and no hole has its `least_room`. It may give the
// block's own place that much, and otherwise changes nothing that the block could have used.
fn Arena.widen_own_hole(edit self, id: u32, need: Need) {
  proved require @is_valid() and id < @blocks.size and @largest_hole() < need.least_room
  proved require @size_of(id) < need.size and need.least_room <= need.size + @size_of(id)

  claim @is_valid() and @only_moves_blocks(old self)
  claim @largest_hole() >= (old self).largest_hole() or @own_hole(id) >= need.least_room
  claim if (old self).largest_hole() < need.size {
    identical(self, Arena { ..old self, cramped_bytes: 0 })
  }

  claim never panics except [Arena.tally]
  claim terminates

  if @largest_hole() < need.size {
    // The cramped holes have been filled, so the hops between them ended without a merge.
    @cramped_bytes = 0
    return
  }

  block = copy @blocks[id]
  if @move_aside(block.next, id, need.least_room) { return }
  if @move_aside(block.previous, id, need.least_room) { return }
  @merge_holes_if_due(id)
}

// Moves a block's neighbor and its claim to the largest hole, if they fit there, and the block's
// own place would then hold `least`. That's cheap however far away the hole is.
fn Arena.move_aside(edit self, neighbor: u32, id: u32, least: ByteCount) -> Bool {
  proved require @is_valid() and 0 < @size_of(id) <= least
  proved require neighbor == @blocks[id].next or neighbor == @blocks[id].previous

  claim if result {
    @is_valid() and @only_moves_blocks(old self) and @own_hole(id) >= least
  } else {
    identical(self, old self)
  }

  claim never panics except [Arena.tally]

  room = @blocks[neighbor].claim_end - @blocks[neighbor].start
  hole = @holes.largest() else return false
  if room == 0 or room > hole.size or @own_hole(id) + room < least { return false }

  // Once the neighbor leaves, a hole beside either block is part of the place that's being widened.
  // Putting the neighbor there would take back the room that it had just given up.
  if @is_beside(hole.id, id) or @is_beside(hole.id, neighbor) { return false }

  @move_to_hole(neighbor, hole.id)
  proof gains_neighbors_room(self, old self, id, neighbor, hole.id)
  true
}

// Whether the hole of `owner` is the one just behind this block, or the one just in front.
inline fn Arena.is_beside(self, owner: u32, id: u32) -> Bool {
  owner == id or owner == @blocks[id].previous
}

// Moves a block and its whole claim to the start of the hole of `owner`.
inline fn Arena.move_to_hole(edit self, id: u32, owner: u32) {
  proved require @is_valid() and @size_of(id) > 0 and @owns_gap(owner) and not @is_beside(owner, id)
  proved require @blocks[owner].claim_end + @room_of(id) <= @limit(owner)

  claim @is_valid() and @only_moves_blocks(old self) and leaves_others(@blocks, old @blocks, id)
  claim @blocks[id].start == (old @blocks)[owner].claim_end
  claim never panics except [Arena.tally]

  before = copy @blocks[id]
  @unlink(id)
  prove @owns_gap(owner) and @limit(owner) >= (old self).limit(owner)
  @link(id, owner, @blocks[owner].claim_end, before.size())
  @move_bytes(before.start, @blocks[id].start, before.size())
  @resize(id, before.size(), before.claim_end - before.start)
}

// Counts a cramped move, and may slide the block's neighbors to merge their holes with its own.
// Holes may be so far apart that this costs far more than the move, which may be the block's last.
// So it waits until such moves have cost about as much, and only looks again each time that their
// total has doubled.
fn Arena.merge_holes_if_due(edit self, id: u32) {
  proved require @is_valid() and @size_of(id) > 0

  claim @is_valid() and @only_merges_holes(old self)
  claim never panics except [Arena.tally]
  claim terminates

  total = @cramped_bytes + @blocks[id].size()
  if total.bit_width() > @cramped_bytes.bit_width()
      and @run_to_merge(id, merge_budget * total) is some(run) {
    @cramped_bytes = 0
    @merge_holes(id, run)
  } else {
    @cramped_bytes = total
  }
}

// Slides a run's blocks to its two ends, so that all its holes join behind the block `id`.
fn Arena.merge_holes(edit self, id: u32, run: Run) {
  proved require @is_valid() and @size_of(id) > 0 and @is_run_around(run, id)

  claim @is_valid() and @only_merges_holes(old self)
  claim never panics except [Arena.tally]
  claim terminates

  var at = run.first
  while at != id {
    invariant @is_valid() and @only_merges_holes(old self)
    invariant @owns_gap(at) and @rank(at) <= @rank(id)
    decreases @rank(id) - @rank(at)

    at = @blocks[at].next
    @slide_across_hole(at, :front)
  }

  at = run.last
  while at != id {
    invariant @is_valid() and @only_merges_holes(old self)
    invariant @owns_gap(at) and @rank(at) >= @rank(id)
    decreases @rank(at) - @rank(id)

    @slide_across_hole(at, :back)
    at = @blocks[at].previous
  }
}

// Widens a run around a block until its holes come to a quarter of what would be copied, or it has
// them all. Returns none if that would copy more than `budget`.
fn Arena.run_to_merge(self, id: u32, budget: Int) -> Run? {
  proved require @is_valid() and @size_of(id) > 0

  claim if result is some(run) { @is_run_around(run, id) } else { budget < @capacity }
  claim never panics
  claim terminates

  var run = Run { first: @blocks[id].previous, last: id }
  var cost = @blocks[id].size(), free = @own_hole(id) - cost
  while free < merge_yield.of(cost) {
    invariant @is_run_around(run, id) and free >= 0
    invariant cost == run.front_bytes + @size_of(id) + run.back_bytes
    invariant cost <= @blocks[run.last].end - @blocks[run.first].end
    decreases @rank(run.first) + @rank(tail) - @rank(run.last)

    added = @widen_run(edit run) else break
    free += @hole(added)
    cost = run.front_bytes + @blocks[id].size() + run.back_bytes
    if cost > budget { return none }
  }

  run
}

type Side = front | back

// Slides a block and its claim across the hole on one side, which joins the hole on the other.
fn Arena.slide_across_hole(edit self, id: u32, side: Side) {
  proved require @is_valid() and @owns_gap(id) and id != head

  claim @is_valid() and @only_merges_holes(old self)
  claim never panics except [Arena.tally]

  previous = @blocks[id].previous
  @slide(id, @blocks[id].start + if side is :front { -@hole(previous) } else { @hole(id) })
  @reindex(previous)
  @reindex(id)
  prove every owner: u32 {
    (old @holes).size_of(owner)
      <= max(@holes.size_of(owner), @holes.size_of(if side is :front { id } else { previous }))
  }
}

// The blocks have the same bytes and claims, wherever they are now.
spec fn Arena.only_moves_blocks(self, before: Arena) -> Bool {
  @used == before.used
    and @takes_no_claim(before, nobody)
    and keeps_other_sizes(@blocks, before.blocks, nobody)
    and keeps_stages(@blocks, before.blocks)
    and adds_no_quick_room(@blocks, before.blocks)
    and @keeps_contents(before, nobody)
}

// They're in the same order too, and any request that a hole fitted still has one.
spec fn Arena.only_merges_holes(self, before: Arena) -> Bool {
  @only_moves_blocks(before) and @order == before.order and @largest_hole() >= before.largest_hole()
}
