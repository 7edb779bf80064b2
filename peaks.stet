// Remembers the largest size that each buffer has been shortened from. Growth doesn't have to keep
// this up to date. It isn't a field of the arena's blocks, since wider blocks made appends about 4%
// slower, even in a program that shortens nothing.

import ./size_class { ByteCount }

// The list only reaches as far as the last id that has been shortened.
pub type Peaks { sizes: List<ByteCount> = [] }

pub fn Peaks.new() -> Peaks { Peaks {} }

// Returns 0 for a buffer that has never been shortened.
pub inline fn Peaks.get(self, id: u32) -> ByteCount { @sizes.get(id) else 0 }

pub fn Peaks.record(edit self, id: u32, size: ByteCount) {
  if id >= @sizes.size { @sizes.grow_to(Int(id) + 1, 0) }
  @sizes[id] = max(@sizes[id], size)
}

pub inline fn Peaks.forget(edit self, id: u32) {
  if id < @sizes.size { @sizes[id] = 0 }
}
