// Remembers how large one label's buffers became, and predicts how large the next will be.

import ./size_class { ByteCount, class_count, class_of, largest_in }

// When a history holds this many buffers, its counts are halved, so that old habits fade.
const max_remembered = 255

pub type DefaultSize = ByteCount where it.is_power_of_two()
pub type MinHistory = Int where 1 <= it <= max_remembered / 2
pub type Percentile = Int where 1 <= it <= 100

pub data Options {
  // Without a prediction, a buffer gets this much room, and twice as much each time it runs out.
  default_size: DefaultSize = 64,
  // How many remembered buffers must have reached a size before a prediction is made from them.
  min_history: MinHistory = 4,
  // The share of those buffers that a prediction has to hold. More means fewer copies, and more
  // idle bytes.
  percentile: Percentile = 90,
}

// A cumulative histogram: reached[class] counts the buffers that peaked in that class or a later
// one.
pub type History { reached: [u8; class_count] }

pub fn History.new() -> History { History { reached: [u8(0); class_count] } }

pub fn History.record(edit self, largest_size: ByteCount) {
  require largest_size > 0

  if @reached[0] == max_remembered {
    for edit count in @reached { count /= 2 }
  }

  for edit count in @reached[..class_of(largest_size) + 1] { count += 1 }
}

// Returns the size that a buffer is expected to peak at, given the size that it has reached.
// Buffers that peaked in an earlier class are left out, so one that outgrows the usual size is
// compared with the others that did.
pub fn History.predict(self, size: ByteCount, options: Options) -> ByteCount {
  require size > 0

  first = class_of(size)
  peers = Int(@reached[first])
  if peers < options.min_history { return doubled_size(size, options.default_size) }

  // A binary search, always of eight steps, for the last class that too many of the peers reached
  // to be left out.
  may_outgrow = peers * (100 - options.percentile) / 100
  var class = first
  for bit in reverse 0..8 {
    later = class + (1 << bit)
    if later < class_count and @reached[later] > may_outgrow { class = later }
  }

  largest_in(class)
}

// The capacity at which ordinary doubling holds `size` bytes. An empty buffer has none.
pub fn doubled_size(size: ByteCount, default_size: DefaultSize) -> ByteCount {
  if size == 0 { 0 } else { max(default_size, 1 << (size - 1).bit_width()) }
}
