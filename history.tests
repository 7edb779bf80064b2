import ./size_class { max_bytes }

fn history_of(largest_sizes: [Int]) -> History {
  var history = History.new()
  for size in largest_sizes { history.record(size) }
  history
}

test doubled_size {
  0, 64         => 0
  1, 64         => 64
  64, 64        => 64
  65, 64        => 128
  1000, 1       => 1024
  max_bytes, 64 => max_bytes
}

test "three buffers are too little history, and four are enough" {
  expect history_of([]).predict(1, Options {}) == 64
  expect history_of([5000, 5000, 5000]).predict(1, Options {}) == 64
  expect history_of([5000, 5000, 5000]).predict(65, Options {}) == 128
  expect history_of([5000, 5000, 5000, 5000]).predict(1, Options {}) == 5120
}

test "a prediction can be smaller than the default" {
  expect history_of([12, 12, 12, 12]).predict(1, Options {}) == 12
}

test "a rare giant only sets the prediction for a buffer that outgrows the usual size" {
  history = history_of(List.filled(95, 100) + List.filled(5, 50_000))
  expect history.predict(1, Options {}) == 112
  expect history.predict(113, Options {}) == 57_344
  expect history.predict(57_345, Options {}) == 65_536
}

test "a label that changes its habits is learned again" {
  var history = history_of(List.filled(10_000, 4096))
  for _ in 0..512 { history.record(256) }
  expect history.predict(1, Options {}) == 256

  for _ in 0..26 { history.record(1 << 20) }
  expect history.predict(1, Options {}) == 1 << 20
}

test "every percentile follows a change within 1,024 buffers" {
  (before, after) = each((4096, 256), (256, 4096))

  // The change can come at any point between two halvings.
  history = history_of(List.filled(each(256..384), before) + List.filled(1024, after))
  for percentile in 1..=100 { expect history.predict(1, Options { percentile }) == after }
}

test "fading leaves enough history for the strictest options" {
  var history = history_of(List.filled(127, 320))
  for _ in 0..1000 {
    expect history.predict(1, Options { min_history: 127 }) == 320
    history.record(320)
  }
}

type LargestSize = ByteCount where it > 0
type LargestSizes = List<LargestSize> where it.size <= 255

// The plain way to round up to a class: keep the three highest bits.
fn rounded_up(size: Int) -> Int {
  var step = 1
  while size > 8 * step { step *= 2 }
  size.round_up(step)
}

test "a prediction is the percentile of a sorted list" (
  largest_sizes: LargestSizes,
  size: LargestSize,
  min_history: u8,
  percentile: Percentile,
) {
  options = Options { min_history: 1 + min_history % 5, percentile }
  peers = largest_sizes.filter(each => rounded_up(each) >= size).sorted()
  predicted = history_of(largest_sizes.map(each => Int(each))).predict(size, options)
  if peers.size >= options.min_history {
    expect predicted == rounded_up(peers[(peers.size * percentile).ceil_div(100) - 1])
  } else {
    var doubled = 64
    while doubled < size { doubled *= 2 }
    expect predicted == doubled
  }
}
