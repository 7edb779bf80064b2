// Remembers how large one label's buffers became, and predicts how large the next will be. A buffer
// peaks at the largest size that it ever has, even if it's shortened later.

import ./size_class { ByteCount, Class, class_count, class_ends_in_itself, class_of, largest_in }

// When a history holds this many buffers, its counts are halved, so that old habits fade.
const max_remembered = 255

// A histogram is padded to a whole number of vectors. Recording and predicting each pass over all
// of it, which is faster than branching on a size.
const slot_count = (class_count + 31) / 32 * 32
const ones_then_zeros: List<u8> = List.filled(slot_count, u8(1)) + List.filled(slot_count, u8(0))

pub type DefaultSize = ByteCount where it.is_power_of_two()
pub type MinHistory = Int where 1 <= it <= max_remembered / 2
pub type Percentile = Int where 1 <= it <= 100

pub data Options {
  // Without a prediction, a buffer gets this much room, and twice as much each time it runs out.
  default_size: DefaultSize = 64,
  // How many remembered buffers must have reached a size before a prediction is made from them.
  min_history: MinHistory = 4,
  // The share of those buffers that a prediction has to hold. More means fewer copies, and more
  // idle bytes.
  percentile: Percentile = 90,
}

// A cumulative histogram: reached[class] counts the buffers that peaked in that class or a later
// one. So the counts never rise from one class to the next.
pub type History {
  reached: [u8; slot_count],
  // The class of every largest size that has been recorded.
  pub readonly recorded: ProofOnly<List<Class>> = proof_only([]),
}
  claim every later in 0..slot_count {
    every class in 0..later { @reached[later] <= @reached[class] }
  }
  claim every class in class_count..slot_count { @reached[class] == 0 }

  claim every class in 0..slot_count { @reached[class] == remembered_from(@recorded, class) }

  // Fading never leaves a busy label without history, or makes up a size that no buffer peaked at.
  claim @reached[0] >= min(@recorded.size, 127)
  claim every class in 0..class_count {
    if @reached[class] > @reached[class + 1] { @recorded.has(class) }
  }

  // No buffer is made up, and none is forgotten until the counts are first halved.
  claim every class in 0..slot_count { @reached[class] <= count_from(@recorded, class) }
  claim if @recorded.size <= max_remembered {
    every class in 0..slot_count { @reached[class] == count_from(@recorded, class) }
  }

spec fn count_from(classes: [Class], first: Int) -> Int { classes.count(class => class >= first) }

// The same count, but halved whenever a buffer arrives and 255 are remembered already.
spec fn remembered_from(classes: [Class], first: Int) -> Int {
  latest = classes.last() else return 0
  earlier = classes[..classes.size - 1]
  fading = if remembered_from(earlier, 0) == 255 { 2 } else { 1 }
  remembered_from(earlier, first) / fading + Int(latest >= first)
}

// Whether too few of the buffers that were ever recorded grew about as large as `size`.
pub spec fn History.is_too_short(self, size: ByteCount, options: Options) -> Bool {
  size > 0 and count_from(@recorded, class_of(size)) < options.min_history
}

spec fn History.remembers_enough(self, size: ByteCount, options: Options) -> Bool {
  size > 0 and remembered_from(@recorded, class_of(size)) >= options.min_history
}

// Whether enough of the remembered buffers that grew about as large as `size` peaked in this class
// or before it.
spec fn History.holds_percentile(self, class: Int, size: ByteCount, options: Options) -> Bool {
  size > 0
    and 100 * remembered_from(@recorded, class + 1)
      <= (100 - options.percentile) * remembered_from(@recorded, class_of(size))
}

pub fn History.new() -> History {
  claim result.recorded.is_empty()

  History { reached: [u8(0); slot_count] }
}

pub fn History.record(edit self, largest_size: ByteCount) {
  require largest_size > 0

  claim @recorded == old @recorded + [class_of(largest_size)]
  claim never panics
  claim terminates

  if @reached[0] == max_remembered {
    for at, edit count in @reached {
      invariant every class in 0..slot_count {
        @reached[class] == (old @reached)[class] / if class < at { 2 } else { 1 }
      }

      count /= 2
    }
  }

  added = ones_then_zeros[slot_count - 1 - class_of(largest_size)..][..slot_count]
  spec before = @reached
  for class in 0..slot_count {
    invariant every each in 0..slot_count {
      @reached[each] == before[each] + Int(each < class and each <= class_of(largest_size))
    }

    @reached[class] += added[class]
  }

  @recorded = proof_only(@recorded + [class_of(largest_size)])
}

// Returns the size that a buffer is expected to peak at, given the size that it has reached.
// Buffers that peaked in an earlier class are left out, so one that outgrows the usual size is
// compared with the others that did.
pub fn History.predict(self, size: ByteCount, options: Options) -> ByteCount {
  require size > 0

  claim result >= size
  claim if @is_too_short(size, options) { result == doubled_size(size, options.default_size) }

  // With enough history, it's the end of the first class that holds the percentile. Some buffer
  // really did peak in that class.
  claim if @remembers_enough(size, options) {
    result == largest_in(class_of(result))
      and @holds_percentile(class_of(result), size, options)
      and not @holds_percentile(class_of(result) - 1, size, options)
      and @recorded.has(class_of(result))
  } else {
    result == doubled_size(size, options.default_size)
  }

  claim never panics
  claim terminates
  claim never allocates

  first = class_of(size)
  peers = Int(@reached[first])
  if peers < options.min_history { return doubled_size(size, options.default_size) }

  // Find the last class that too many of the peers reached to be left out. The peers' own class is
  // always one of those.
  may_outgrow = u8(peers * (100 - options.percentile) / 100)
  proof counts_a_prefix(@reached, may_outgrow)
  class = @reached.count(count => count > may_outgrow) - 1
  proof class_ends_in_itself(class)
  largest_in(class)
}

// The capacity at which ordinary doubling holds `size` bytes. An empty buffer has none.
pub fn doubled_size(size: ByteCount, default_size: DefaultSize) -> ByteCount {
  claim if size == 0 { result == 0 } else { result.is_power_of_two() }
  claim if 0 < size <= default_size { result == default_size }
  claim if size > default_size { size <= result < 2 * size }
  claim never panics

  if size == 0 { 0 } else { max(default_size, 1 << (size - 1).bit_width()) }
}

proof fn counts_a_prefix(counts: [u8], limit: Int) {
  require every later in 0..counts.size {
    every at in 0..later { counts[later] <= counts[at] }
  }

  claim every at in 0..counts.size {
    (counts[at] > limit) == (at < counts.count(count => count > limit))
  }

  if counts.size > 0 { counts_a_prefix(counts[..counts.size - 1], limit) }
}
