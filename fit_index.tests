import random
import ./size_class { max_bytes }

// Compares the index's answers with a search of every size.
fn check_against(index: FitIndex, sizes: [Int], wanted: ByteCount) {
  expect (index.largest()?.size else 0) == sizes.max()
  if index.largest() is some(entry) { expect entry.size == sizes[entry.id] }

  tightest = sizes.filter(size => size >= wanted).min()
  expect (index.find(wanted) is none) == (tightest is none)
  if index.find(wanted) is some(entry) and tightest is some(best) {
    expect entry.size == sizes[entry.id] and entry.size >= wanted
    expect class_of(entry.size) == class_of(best)
  }
}

test "the only stretch that fits is found among others of its class" {
  var index = FitIndex.new()
  for id in 0..100 {
    index.set(u32(id), if id == 37 { 1030 } else { 1025 })
  }

  expect index.find(1030)?.id == 37 and index.find(1031) is none

  index.set(37, 0)
  expect index.find(1026) is none
}

test "the smallest and largest sizes are found" {
  var index = FitIndex.new()
  expect index.find(1) is none and index.largest() is none
  index.set(0, max_bytes)
  expect index.find(1)?.id == 0 and index.find(max_bytes)?.id == 0
  index.set(0, 1)
  expect index.find(1)?.id == 0 and index.find(2) is none and index.find(max_bytes) is none
}

test "it agrees with a plain list, for sizes of any class" (changes: List<(u8, ByteCount)>) {
  var index = FitIndex.new(), sizes = List.filled(8, 0)
  for (pick, size) in changes {
    index.set(pick % 8, size)
    sizes[pick % 8] = size
    for wanted in sizes {
      check_against(index, sizes, max(wanted, 1))
      check_against(index, sizes, min(wanted + 1, max_bytes))
    }
  }
}

test "it agrees with a plain list when its bins are crowded" (seed: u64) {
  var rng = random.new(seed), index = FitIndex.new(), sizes = List.filled(60, 0)
  for _ in 0..300 {
    // Removing the largest exposes any entry that's out of order below it.
    id = if rng.chance(0.3) { index.largest()?.id else 0 } else { u32(rng.below(sizes.size)) }
    size = if rng.chance(0.2) { 0 } else { rng.between(1025, 1536) }
    index.set(id, size)
    sizes[id] = size
    check_against(index, sizes, rng.between(1025, 1536))
  }
}
