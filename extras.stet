// What the heap remembers of the buffers that have been shortened or hinted. These aren't fields of
// the arena's blocks, since wider blocks made appends about 4% slower, even in a program that uses
// none of them. For the same reason, each has a list of its own.

import ./hints { Hint }
import ./size_class { ByteCount }

pub data Extras {
  // The largest size that a buffer has been shortened from. Growth needn't keep this up to date.
  peaks: ById<ByteCount> = ById(),
  hints: ById<Hint> = ById(),
  // Whether a buffer is consumed, which is to say that `consume` has dropped any of its bytes.
  consumed: ById<Bool> = ById(),
}

// Forgets all about the last buffer that had this id.
pub inline fn Extras.clear(edit self, id: u32) {
  @peaks.clear(id)
  @hints.clear(id)
  @consumed.clear(id)
}

// A value for every id. The list only reaches as far as the last id that has been set.
pub type ById<T: Blank> { values: List<T> = [] }

pub fn ById.new() -> ById<T> { ById {} }

pub inline fn ById.get(self, id: u32) -> T { @values.get(id) else T.blank }

pub inline fn ById.set(edit self, id: u32, value: T) {
  claim identical(@get(id), value)
  claim every other: u32 { other == id or identical(@get(other), (old self).get(other)) }
  claim never panics

  if id >= @values.size { @values.grow_to(Int(id) + 1, T.blank) }
  @values[id] = value
}

pub inline fn ById.clear(edit self, id: u32) {
  if id < @values.size { @values[id] = T.blank }
}

// Says what an id's value is until it's set.
pub trait Blank: Plain { const blank: Self }

ByteCount is Blank { blank = 0 }
Hint is Blank { blank = Hint {} }
Bool is Blank { blank = false }
