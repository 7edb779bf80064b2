// Remembers the size that each buffer's caller expects it to reach. Like the peaks, these are kept
// beside the arena's blocks, so that a program which gives no hints doesn't pay for wider blocks.

import ./size_class { ByteCount }

// A size of 0 stands for no hint. A hint is new until its buffer has grown by a byte or more.
pub data Hint { size: ByteCount = 0, is_new: Bool = false }

// The list only reaches as far as the last id that has had a hint.
pub type Hints { entries: List<Hint> = [] }

pub fn Hints.new() -> Hints { Hints {} }

pub inline fn Hints.get(self, id: u32) -> Hint { @entries.get(id) else Hint {} }

pub inline fn Hints.has(self, id: u32) -> Bool { @get(id).size > 0 }

pub fn Hints.set(edit self, id: u32, size: ByteCount) {
  if id >= @entries.size { @entries.grow_to(Int(id) + 1, Hint {}) }
  @entries[id] = Hint { size, is_new: true }
}

pub inline fn Hints.forget(edit self, id: u32) {
  if id < @entries.size { @entries[id] = Hint {} }
}

// Records that a buffer has added a byte or more, and now has `size`. That may end its hint.
pub fn Hints.record_growth(edit self, id: u32, size: ByteCount) {
  spec was = (old self).get(id)
  claim @get(id) == if size < was.size { Hint { size: was.size } } else { Hint {} }
  claim every other: u32 { other == id or @get(other) == (old self).get(other) }
  claim never panics

  if size < @get(id).size { @entries[id].is_new = false } else { @forget(id) }
}
