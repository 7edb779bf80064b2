// Runs ordinary loads that a heap could spend a minute copying for, at their full sizes. It panics
// if one copies too much, or loses a byte.

import ../tests/watched { Watched }

const line = 100

fn keep_a_full_log(limit: Size, most_copied: Int) {
  var watched = Watched("a full log of {limit}", 1 << 30)
  var log = watched.holding(watched.heap.label("log"), limit)
  other = watched.holding(watched.heap.label("other"), 1)
  for _ in 0..100_000 {
    watched.trim(edit log, limit - line)
    watched.add(edit log, line)
  }

  for each in [log, other] { watched.check_bytes(each) }
  watched.check_copied(most_copied)
  if watched.heap.report().doubling.bytes_copied != 100_000 * (limit - line) {
    panic("doubling should copy the log for each line")
  }
}

fn keep_a_log_whose_label_knows_its_limit() {
  limit = 1 << 20
  var watched = Watched("a label that has learned the limit", 1 << 30)
  label = watched.heap.label("log")
  watched.teach(label, limit)
  var log = watched.holding(label, line)
  other = watched.holding(watched.heap.label("other"), 1)
  for _ in 0..200_000 {
    watched.trim(edit log, limit - line)
    watched.add(edit log, line)
  }

  for each in [log, other] { watched.check_bytes(each) }
  watched.check_copied(241_000_000)
}

fn main() {
  keep_a_full_log(16_777_216, 267_000_000)
  keep_a_full_log(1_048_576, 110_000_000)
  keep_a_full_log(65_536, 100_000_000)
  keep_a_log_whose_label_knows_its_limit()
}
