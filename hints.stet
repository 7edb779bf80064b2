// Says which of a buffer's growth its hint applies to, and how long the hint lasts.

import ./size_class { ByteCount }

// A size of 0 stands for no hint. A hint is new until its buffer has grown by a byte or more.
pub data Hint { size: ByteCount = 0, is_new: Bool = false } where size > 0 or not is_new

pub inline fn Hint.is_given(self) -> Bool { @size > 0 }

// Whether it takes the prediction's place, when its buffer adds `count` bytes to reach `size`.
pub inline fn Hint.covers_growth(self, count: ByteCount, size: ByteCount) -> Bool {
  @is_given() and count > 0 and size <= @size
}

// What's left of it, once its buffer has added `count` bytes to reach `size`.
pub inline fn Hint.after_growth(self, count: ByteCount, size: ByteCount) -> Hint {
  if count == 0 { self } else if size < @size { Hint { size: @size } } else { Hint {} }
}

// How many of `spare` bytes a buffer of this size may add by quick growth, which doesn't look at
// hints. It has to wait until a new hint has been tried, and then stop short of ending it.
pub inline fn Hint.limit_quick_growth(self, size: ByteCount, spare: ByteCount) -> ByteCount? {
  proved require not @is_given() or size < @size

  if @is_new { return none }
  if @is_given() { min(spare, @size - size - 1) } else { spare }
}
