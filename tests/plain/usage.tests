// Measures what the heap's buffers cost, and what they would have cost under ordinary doubling.

import unicode
import ./history { DefaultSize, doubled_size }
import ./size_class { ByteCount }

// An idle byte is one that's set aside for a buffer, and that the buffer hasn't grown into. The
// peak and the mean are over the moments just after each buffer grew, was finished or was freed.
pub data Usage { bytes_copied: Int, moves: Int, idle_now: Int, idle_peak: Int, idle_mean: Int }

pub data Report { heap: Usage, doubling: Usage, claim_bytes_taken: Int }

Report is Shown {
  fn text(self) -> Text {
    rows: List<List<Text>> = [
      ["", "this heap", "doubling"],
      row("bytes copied", @heap.bytes_copied, @doubling.bytes_copied),
      row("moves", @heap.moves, @doubling.moves),
      row("bytes idle now", @heap.idle_now, @doubling.idle_now),
      row("bytes idle at peak", @heap.idle_peak, @doubling.idle_peak),
      row("bytes idle on average", @heap.idle_mean, @doubling.idle_mean),
      ["claimed bytes taken", @claim_bytes_taken.with_commas(), "-"],
    ]

    unicode.format_table(rows, [:left, :right, :right]).trim_end()
  }
}

fn row(title: Str, heap: Int, doubling: Int) -> List<Text> {
  [title, heap.with_commas(), doubling.with_commas()]
}

pub type IdleMeter { samples: Int = 0, total: i128 = 0, peak: Int = 0 }

pub fn IdleMeter.new() -> IdleMeter { IdleMeter {} }

pub fn IdleMeter.sample(edit self, idle: Int) {
  @samples += 1
  @total += idle
  @peak = max(@peak, idle)
}

pub fn IdleMeter.usage(self, bytes_copied: Int, moves: Int, idle_now: Int) -> Usage {
  idle_mean = if @samples == 0 { 0 } else { Int(@total / @samples) }
  Usage { bytes_copied, moves, idle_now, idle_peak: @peak, idle_mean }
}

// Follows the same buffers as if each doubled its capacity when it was full, and was copied then.
pub type Doubling {
  default_size: DefaultSize,
  // The capacity of each unfinished buffer that has held a byte, by its id.
  capacities: Map<u32, Int> = Map(),
  pub readonly bytes_copied: Int = 0,
  pub readonly moves: Int = 0,
  pub readonly idle: Int = 0,
}

pub fn Doubling.new(default_size: DefaultSize) -> Doubling { Doubling { default_size } }

pub inline fn Doubling.grow(edit self, id: u32, from: ByteCount, to: ByteCount) {
  capacity = @capacities.get(id) else 0
  @idle -= to - from
  if to > capacity {
    @capacities[id] = doubled_size(to, @default_size)
    @idle += doubled_size(to, @default_size) - capacity
    @move(from)
  }
}

// An unfinished buffer keeps the capacity that held the bytes it has dropped.
pub fn Doubling.shorten(edit self, dropped: ByteCount) { @idle += dropped }

pub fn Doubling.move(edit self, count: ByteCount) {
  @bytes_copied += count
  @moves += Int(count > 0)
}

// A buffer that has stopped growing gives back its spare capacity at no cost, as it does its claim.
pub fn Doubling.finish(edit self, id: u32, size: ByteCount) {
  @idle -= (@capacities.swap_remove(id) else 0) - size
}
