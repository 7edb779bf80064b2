// Decides how much room a block should get when it outgrows its claim. This is only arithmetic, and
// arena_growth.stet finds the place. The claims restate these rules in arena_terms.stet, with
// numbers of their own, so that a slip here can't change both.
//
// A block is *consumed* once any bytes have been dropped from its front. Such a block can use up
// any amount of room while its size stays the same, so its expected size says little of its needs.

import ./size_class { ByteCount, max_bytes }

// A consumed block is due room to add this much of what it holds, since that's what a move costs.
const consumed_extra = Fraction { numerator: 1, denominator: 2 }

// A place is *cramped* if it lacks room for this much more than the block holds, and for all that
// it's due. The block would soon be copied again.
const worthwhile_extra = Fraction { numerator: 1, denominator: 4 }

// A memory is *crowded* if more than this much of it is used.
const crowded_above = Fraction { numerator: 3, denominator: 4 }

// A block that moves into a claim gets this much of what's spare there, and the owner the rest.
// With none, either would be copied again on its next append.
const share_of_claim = Fraction { numerator: 1, denominator: 2 }

pub data Fraction { numerator: Int, denominator: Int }

pub inline fn Fraction.of(self, bytes: ByteCount) -> Int { bytes * @numerator / @denominator }

// What's known of a block that has to grow past its claim.
pub data Request {
  // The size that it's growing to.
  size: ByteCount,
  // The size that it's expected to peak at, which is either its hint or its label's prediction.
  expected: ByteCount,
  is_hint: Bool = false,
  has_consumed: Bool = false,
}

// What to look for in a place. Room is a block's size and its claim together.
pub type Need {
  // No smaller place will do.
  pub readonly size: ByteCount,
  // The place that the block is leaving only counts as a fit if it has this much.
  pub readonly least_room: ByteCount,
  // The block gets this much if it's to be had, and never more.
  pub readonly room_due: ByteCount,
  // Whether its neighbors may move to widen its own place, when every hole that fits is cramped.
  pub readonly may_widen: Bool,
}
  claim @size <= @least_room <= @room_due

// `held` is the block's size before it grows.
pub inline fn Request.need(self, held: ByteCount, is_memory_crowded: Bool) -> Need {
  proved require @size <= @expected

  room_due = if @has_consumed {
    max(@expected, min(@size + consumed_extra.of(held), max_bytes))
  } else {
    @expected
  }

  // In a crowded memory, a slide gives little more than a cramped place, and copies the neighbors
  // too. So only a consumed block holds out for one.
  least_room = if is_memory_crowded and not @has_consumed {
    @size
  } else {
    min(max(@size, held + worthwhile_extra.of(held)), room_due)
  }

  Need { size: @size, least_room, room_due, may_widen: @has_consumed }
}

pub inline fn is_crowded(used: ByteCount, capacity: ByteCount) -> Bool {
  used > crowded_above.of(capacity)
}

// How much of another block's gap to take. It's over the usual share only to make up `least_room`.
pub inline fn Need.room_in_gap(self, gap: ByteCount) -> ByteCount {
  proved require @size <= gap

  min(max(@size + share_of_claim.of(gap - @size), @least_room), min(@room_due, gap))
}
