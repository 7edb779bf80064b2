// Measures what the heap's buffers cost, and what they would have cost under ordinary doubling.

import unicode
import ./history { DefaultSize, doubled_size }
import ./size_class { ByteCount }

// An idle byte is one that's set aside for a buffer, and that the buffer hasn't grown into. The
// peak and the mean are over the moments just after each growth, shortening, finish and free.
pub data Usage { bytes_copied: Int, moves: Int, idle_now: Int, idle_peak: Int, idle_mean: Int }

pub data Report { heap: Usage, doubling: Usage, claim_bytes_taken: Int }

Report is Shown {
  fn text(self) -> Text {
    rows: List<List<Text>> = [
      ["", "this heap", "doubling"],
      row("bytes copied", @heap.bytes_copied, @doubling.bytes_copied),
      row("moves", @heap.moves, @doubling.moves),
      row("bytes idle now", @heap.idle_now, @doubling.idle_now),
      row("bytes idle at peak", @heap.idle_peak, @doubling.idle_peak),
      row("bytes idle on average", @heap.idle_mean, @doubling.idle_mean),
      ["claimed bytes taken", @claim_bytes_taken.with_commas(), "-"],
    ]

    unicode.format_table(rows, [:left, :right, :right]).trim_end()
  }
}

// Bytes that are only set aside cost nothing, and nor do the copies that doubling would have made.
// So a total of either can outgrow an Int.
pub fn reported(total: i128) -> Int { Int(min(total, Int.max_value())) }

fn row(title: Str, heap: Int, doubling: Int) -> List<Text> {
  [title, heap.with_commas(), doubling.with_commas()]
}

// The bytes that one way of growing has set aside, whether or not the buffers have grown into them.
// That seldom changes, so its total over all the samples isn't added up as they're taken. It's
// `now` for each sample, less a correction for those that came before each change.
type Reserve { now: i128 = 0, correction: i128 = 0, idle_peak: i128 = 0 }

inline fn Reserve.set(edit self, bytes: i128, used: Int, samples: Int) {
  @correction += (bytes - @now) * samples
  @now = bytes
  @idle_peak = max(@idle_peak, bytes - used)
}

// Samples the idle bytes of the heap and of doubling. It follows the same buffers as if each had
// the capacity `doubled_size`, and was copied whenever that changed. A capacity follows from the
// largest size that a buffer has had, so this needs no record for each one.
pub type Meter {
  default_size: DefaultSize,
  samples: Int = 0,
  used_total: i128 = 0,
  heap: Reserve = Reserve {},
  doubling: Reserve = Reserve {},
  doubling_bytes_copied: i128 = 0,
  doubling_moves: Int = 0,
}

pub fn Meter.new(default_size: DefaultSize) -> Meter { Meter { default_size } }

// This and the next two record a change, and have to be followed by a sample. `used` is the total
// size of the buffers after the change.
pub inline fn Meter.set_reserved(edit self, reserved: Int, used: Int) {
  @heap.set(reserved, used, @samples)
}

// Returns the buffer's spare capacity under doubling, within which it can grow without calling
// this. `largest` is the largest size that it had before it grew.
pub inline fn Meter.grow(
  edit self,
  from: ByteCount,
  to: ByteCount,
  largest: ByteCount,
  used: Int,
) -> ByteCount {
  capacity = doubled_size(largest, @default_size)
  if to <= capacity { return capacity - to }

  new_capacity = doubled_size(to, @default_size)
  @doubling.set(@doubling.now + new_capacity - capacity, used, @samples)
  @count_doubling_copy(from)
  new_capacity - to
}

// A buffer that's finished or freed gives back capacity at no cost, as it does its claim. Call this
// after any shortening too, since one that gives back no capacity may set a peak.
pub inline fn Meter.release(edit self, capacity: Int, used: Int) {
  @doubling.set(@doubling.now - capacity, used, @samples)
}

pub inline fn Meter.sample(edit self, used: Int) {
  @samples += 1
  @used_total += used
}

// Copying no bytes isn't a move.
pub inline fn Meter.count_doubling_copy(edit self, count: ByteCount) {
  @doubling_bytes_copied += count
  @doubling_moves += Int(count > 0)
}

pub fn Meter.heap_usage(self, bytes_copied: Int, moves: Int, used: Int) -> Usage {
  @usage(@heap, bytes_copied, moves, used)
}

pub fn Meter.doubling_usage(self, used: Int) -> Usage {
  @usage(@doubling, reported(@doubling_bytes_copied), @doubling_moves, used)
}

fn Meter.usage(self, reserve: Reserve, bytes_copied: Int, moves: Int, used: Int) -> Usage {
  idle_total = reserve.now * @samples - reserve.correction - @used_total
  Usage {
    bytes_copied,
    moves,
    idle_now: reported(reserve.now - used),
    idle_peak: reported(reserve.idle_peak),
    idle_mean: if @samples == 0 { 0 } else { reported(idle_total / @samples) },
  }
}
