// Sorts sizes into classes, four for each power of two. Sizes 1 to 8 have a class each, and then
// the classes end at 10, 12, 14, 16, 20, 24 and so on.

// No list is longer than this, so no heap is either.
pub const max_bytes = 1 << 48
pub const class_count = 188

pub type ByteCount = Int where 0 <= it <= max_bytes
pub type Class = Int where 0 <= it < class_count

pub fn class_of(size: ByteCount) -> Class {
  require size > 0

  // Rounding a size up to the end of its class adds less than a quarter.
  claim size <= largest_in(result) and 4 * largest_in(result) < 5 * size

  shift = max((size - 1).bit_width() - 3, 0)
  4 * shift + ((size - 1) >> shift)
}

pub fn largest_in(class: Class) -> ByteCount {
  shift = max(class / 4 - 1, 0)
  (class - 4 * shift + 1) << shift
}

pub proof fn classes_are_in_order(small: Int, large: Int) {
  require 0 < small <= large <= max_bytes

  claim class_of(small) <= class_of(large)
}

pub proof fn class_ends_in_itself(class: Class) {
  claim largest_in(class) > 0 and class_of(largest_in(class)) == class
}
