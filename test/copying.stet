// Runs ordinary loads that a heap could spend a minute copying for, at their full sizes. It panics
// if one copies too much, or loses a byte.

import random
import ../tests/watched { Watched }

const line = 100

fn keep_a_full_log(limit: Size, most_copied: Int) {
  var watched = Watched("a full log of {limit}", 1 << 30)
  var log = watched.holding(watched.heap.label("log"), limit)
  other = watched.holding(watched.heap.label("other"), 1)
  for _ in 0..100_000 {
    watched.trim(edit log, limit - line)
    watched.add(edit log, line)
  }

  for each in [log, other] { watched.check_bytes(each) }
  watched.check_copied(most_copied)
  if watched.heap.report().doubling.bytes_copied != 100_000 * (limit - line) {
    panic("doubling should copy the log for each line")
  }
}

fn keep_a_log_whose_label_knows_its_limit() {
  limit = 1 << 20
  var watched = Watched("a label that has learned the limit", 1 << 30)
  label = watched.heap.label("log")
  watched.teach(label, limit)
  var log = watched.holding(label, line)
  other = watched.holding(watched.heap.label("other"), 1)
  for _ in 0..200_000 {
    watched.trim(edit log, limit - line)
    watched.add(edit log, line)
  }

  for each in [log, other] { watched.check_bytes(each) }
  watched.check_copied(241_000_000)
}

// The defaults are for a heap that's about half full.
data Service {
  seed: Int = 1,
  capacity: Int = 40_000_000,
  limit: Size = 10_000_000,
  entries: Size = 10_000,
  rounds: Int = 2_000_000,
  // Otherwise the entries are replaced in turn, and stay open.
  finishes_random_entries: Bool = true,
  // What a client declares, before it sends one byte and stalls.
  lie: Int? = none,
}

fn keep_a_log_beside_a_cache(title: Str, service: Service, most_copied: Int) {
  var watched = Watched(title, service.capacity), rng = random.new(service.seed)
  var liar = watched.open(watched.heap.label("body"))
  if service.lie is some(size) {
    watched.heap.hint(liar.buffer, size)
    watched.add(edit liar, 1)
  }

  var log = watched.open(watched.heap.label("log"))
  label = watched.heap.label("entry")
  var cache = List.filled_by(service.entries, _ => watched.open(label))
  for round in 0..service.rounds {
    at = if service.finishes_random_entries { rng.below(cache.size) } else { round % cache.size }
    watched.free(cache[at])
    cache[at] = watched.holding(label, rng.between(1, 2000))
    if service.finishes_random_entries { watched.heap.finish(cache[at].buffer) }

    watched.add(edit log, line)
    watched.trim(edit log, service.limit)
  }

  for each in cache + [log, liar] { watched.check_bytes(each) }
  watched.check_copied(most_copied)
}

// Each entry that's freed leaves a hole that barely fits the log, far from the others.
fn keep_a_log_beside_entries_of_its_size() {
  limit = 1764
  var watched = Watched("entries of the log's size", 5_786_009)
  (log_label, label) = (watched.heap.label("log"), watched.heap.label("entry"))
  watched.teach(log_label, limit)
  var log = watched.open(log_label), liar = watched.open(watched.heap.label("body"))
  var cache = List.filled_by(2048, _ => {
    entry = watched.holding(label, limit)
    watched.heap.finish(entry.buffer)
    entry
  })

  for round in 0..1_000_000 {
    if round == 31 {
      watched.heap.hint(liar.buffer, 2_000_000_000)
      watched.add(edit liar, 1)
    }

    if round % 507 == 0 {
      edit entry = cache[round / 507 % cache.size]
      watched.free(entry)
      entry = watched.holding(label, limit)
      watched.heap.finish(entry.buffer)
    }

    watched.trim(edit log, limit - 36)
    watched.add(edit log, 36)
  }

  for each in cache + [log, liar] { watched.check_bytes(each) }
}

fn open_bodies_among_small_buffers() {
  var watched = Watched("bodies among small buffers", 409_600_000), rng = random.new(1)
  (small, body) = (watched.heap.label("small"), watched.heap.label("body"))
  watched.teach(small, 4096)
  smalls = List.filled_by(100_000, _ => watched.holding(small, rng.between(1, 2048)))
  bodies = List.filled_by(10_000, _ => watched.holding(body, 16_384))
  for each in smalls + bodies { watched.check_bytes(each) }
  watched.check_copied(2_700_000_000)
}

fn open_bodies_among_equal_buffers() {
  var watched = Watched("bodies among equal buffers", 1_024_000_000)
  (small, body) = (watched.heap.label("small"), watched.heap.label("body"))
  watched.teach(small, 1024)
  smalls = List.filled_by(1_000_000, _ => watched.holding(small, 256))
  bodies = List.filled_by(400, _ => watched.holding(body, 1_048_576))
  for each in smalls + bodies { watched.check_bytes(each) }
  watched.check_copied(6_750_000_000)
}

fn main() {
  keep_a_full_log(16_777_216, 267_000_000)
  keep_a_full_log(1_048_576, 110_000_000)
  keep_a_full_log(65_536, 100_000_000)
  keep_a_log_whose_label_knows_its_limit()

  for seed in 1..=3 {
    keep_a_log_beside_a_cache("seed {seed}", Service { seed }, 22_000_000_000)
  }

  keep_a_log_beside_a_cache("an odd limit", Service { limit: 10_000_001 }, 22_000_000_000)
  keep_a_log_beside_a_cache(
    "entries that stay open",
    Service {
      capacity: 100_000_000,
      entries: 40_000,
      rounds: 400_000,
      finishes_random_entries: false,
    },
    4_400_000_000,
  )

  for lie in [2_000_000_000, 990_000_000] {
    service = Service { capacity: 1_000_000_000, lie }
    keep_a_log_beside_a_cache("a hint of {lie}", service, 22_000_000_000)
  }

  keep_a_log_beside_entries_of_its_size()
  open_bodies_among_small_buffers()
  open_bodies_among_equal_buffers()
}
