// Fetches the memory that a buffer's next long append will write, while other buffers have their
// turns. It asks for a little in each call, since a burst would wait as long as the append itself.
// This only affects speed.

import ./size_class { ByteCount }

const cache_line = 64
const lines_per_step = 2

// The processor hides the misses of a shorter append by itself.
const long_append = 256

// The part of the memory that has yet to be fetched.
pub type ReadAhead { from: Int = 0, to: ByteCount = 0 }

pub fn ReadAhead.new() -> ReadAhead { ReadAhead {} }

// Follows an append of `count` bytes, which left its buffer ending at `end`.
pub inline fn ReadAhead.step(
  edit self,
  memory: [u8],
  count: ByteCount,
  end: ByteCount,
  claim_end: ByteCount,
) {
  // The next append may well be longer than this one.
  if count > long_append { (@from, @to) = (end, min(end + 4 * count, claim_end)) }

  if @from < @to {
    for line in 0..lines_per_step { memory.prefetch(@from + line * cache_line) }
    @from += lines_per_step * cache_line
  }
}
