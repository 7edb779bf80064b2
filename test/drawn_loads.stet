// Draws loads of each kind that README.md bounds the copying for, in heaps that are never more than
// two-thirds full. It panics if one is ever over that bound, or loses a byte.

import headroom { Label }
import random
import ../tests/watched { Tracked, Watched }

// Small numbers are as likely as large ones, and round ones and their neighbors are favored.
fn any_size(edit rng: random.Rng, low: Int, high: Int) -> Int {
  power = 1 << rng.between(low.bit_width() - 1, high.bit_width() - 1)
  round = power + power / 4 * rng.below(4)
  size = [power, round, round + 1, round - 1].get(rng.below(8)) else power + rng.below(power)
  size.clamp(low, high)
}

// Returns a capacity that this many bytes fill by two-thirds or less, and often by just that.
fn any_capacity(edit rng: random.Rng, most_held: Int) -> Int {
  least = (3 * most_held).ceil_div(2)
  least + if rng.chance(0.3) { 0 } else { any_size(edit rng, 1, 20 * most_held) }
}

// A buffer that keeps its last `limit` bytes.
type Tail { tracked: Tracked, limit: Size, line: Size, lines_vary: Bool, trims_first: Bool }

// The log may start full, its label may know its limit, and it may have a hint, right or wrong.
fn any_tail(edit watched: Watched, edit rng: random.Rng, limit: Size, line: Size) -> Tail {
  label = watched.heap.label("log")
  if rng.chance(0.3) { watched.teach(label, limit) }
  var tracked = watched.open(label)
  if rng.chance(0.3) {
    watched.heap.hint(tracked.buffer, limit - 1 + any_size(edit rng, 1, 4 * limit))
  }

  watched.add(edit tracked, if rng.chance(0.5) { limit } else { line })
  Tail { tracked, limit, line, lines_vary: rng.chance(0.4), trims_first: rng.chance(0.5) }
}

fn Tail.add_line(edit self, edit watched: Watched, edit rng: random.Rng) {
  count = if @lines_vary { rng.between(1, @line) } else { @line }
  if @trims_first { watched.trim(edit @tracked, @limit - count) }
  watched.add(edit @tracked, count)
  watched.trim(edit @tracked, @limit)
}

fn keep_a_log(seed: Int) {
  var rng = random.new(seed)
  limit = any_size(edit rng, 500, 200_000)
  line = any_size(edit rng, limit / 2000 + 1, limit / 100)
  var watched = Watched("the log of seed {seed}", any_capacity(edit rng, limit + line + 1))
  var tail = any_tail(edit watched, edit rng, limit, line)
  other = watched.holding(watched.heap.label("other"), rng.below(2))
  for _ in 0..20_000 { tail.add_line(edit watched, edit rng) }
  for each in [tail.tracked, other] { watched.check_bytes(each) }
}

// Buffers of mixed sizes that are each replaced now and then.
type Cache {
  entries: List<Tracked>,
  label: Label,
  smallest: Size,
  largest: Size,
  finishes: Bool,
  // The next entry to go, unless they're replaced at random.
  turn: Int?,
  budget: Int,
  held: Int = 0,
}

// It holds at most `budget` bytes, and its label may expect far more of an entry than it gets.
fn any_cache(edit watched: Watched, edit rng: random.Rng, budget: Int) -> Cache {
  label = watched.heap.label("entry")
  largest = any_size(edit rng, budget / 2000 + 1, budget)
  smallest = if rng.chance(0.3) { largest } else { 1 }
  if rng.chance(0.3) { watched.teach(label, any_size(edit rng, largest, budget)) }
  entries = List.filled_by(2 * budget / (smallest + largest), _ => watched.open(label))
  turn = if rng.chance(0.5) { 0 } else { none }
  Cache { entries, label, smallest, largest, finishes: rng.chance(0.4), turn, budget }
}

fn Cache.replace_one(edit self, edit watched: Watched, edit rng: random.Rng) {
  at = @turn else rng.below(@entries.size)
  @turn = @turn.map(turn => (turn + 1) % @entries.size)
  @held -= @entries[at].size
  watched.free(@entries[at])

  size = min(rng.between(@smallest, @largest), @budget - @held)
  @held += size
  @entries[at] = watched.holding(@label, size)
  if @finishes { watched.heap.finish(@entries[at].buffer) }
}

// A client declares too much, sends one byte and stalls. It may leave the others all of the heap,
// or none, or just a little more than the log needs.
fn any_liar(edit watched: Watched, edit rng: random.Rng, tail: Tail) -> Tracked {
  available = watched.heap.available()
  left = match rng.below(3) {
    0 => -available
    1 => rng.below(available)
    else => min(rng.between(1, 3) * tail.limit + rng.below(5 * tail.line), available)
  }

  var liar = watched.open(watched.heap.label("body"))
  watched.heap.hint(liar.buffer, available - left)
  watched.add(edit liar, 1)
  liar
}

fn keep_a_log_beside_a_cache(seed: Int, has_liar: Bool) {
  var rng = random.new(seed)
  (limit, budget) = (any_size(edit rng, 500, 200_000), any_size(edit rng, 500, 200_000))
  line = any_size(edit rng, limit / 2000 + 1, limit / 100)
  capacity = any_capacity(edit rng, limit + line + budget + Int(has_liar))
  title = if has_liar { "the wrong hint" } else { "the log and cache" }
  var watched = Watched("{title} of seed {seed}", capacity)
  var tail = any_tail(edit watched, edit rng, limit, line)
  var cache = any_cache(edit watched, edit rng, budget)
  lines_per_entry = if rng.chance(0.5) { 1 } else { any_size(edit rng, 1, 1000) }
  lies_at = any_size(edit rng, 1, 5000) - 1
  var liars = List<Tracked>()
  for round in 0..20_000 {
    if has_liar and round == lies_at { liars.push(any_liar(edit watched, edit rng, tail)) }
    if round % lines_per_entry == 0 { cache.replace_one(edit watched, edit rng) }
    tail.add_line(edit watched, edit rng)
  }

  for each in cache.entries + liars + [tail.tracked] { watched.check_bytes(each) }
}

// Each entry that's freed leaves a hole that barely fits the log, far from the others, and a wrong
// hint has claimed the rest of the heap.
fn keep_a_log_beside_entries_of_its_size(seed: Int) {
  var rng = random.new(seed)
  (limit, count) = (any_size(edit rng, 200, 1000), any_size(edit rng, 2000, 8000))
  (size, line) = (limit + rng.below(1 << rng.below(5)), any_size(edit rng, limit / 200, limit / 40))
  capacity = any_capacity(edit rng, count * size + limit + line + 1)
  var watched = Watched("the log-sized entries of seed {seed}", capacity)
  label = watched.heap.label("entry")
  var cache = Cache {
    entries: List.filled_by(count, _ => watched.open(label)),
    label,
    smallest: size,
    largest: size,
    finishes: true,
    turn: 0,
    budget: count * size,
  }

  for _ in 0..count { cache.replace_one(edit watched, edit rng) }
  var tail = any_tail(edit watched, edit rng, limit, line)
  liar = any_liar(edit watched, edit rng, tail)
  lines_per_entry = any_size(edit rng, 4 * limit / line, 20 * limit / line)
  for round in 1..200_000 {
    if round % lines_per_entry == 0 { cache.replace_one(edit watched, edit rng) }
    tail.add_line(edit watched, edit rng)
  }

  for each in cache.entries + [liar, tail.tracked] { watched.check_bytes(each) }
}

// Small buffers stay open, and their claims may cover the heap. Bodies then fill it to two-thirds,
// whole or in pieces, and some at once. After that, each new one may take an old one's place.
fn open_bodies_among_small_buffers(seed: Int) {
  var rng = random.new(seed)
  (count, largest_small) = (any_size(edit rng, 100, 10_000), any_size(edit rng, 8, 256))
  smallest = if rng.chance(0.4) { largest_small } else { 1 }
  sizes = List.filled_by(count, _ => rng.between(smallest, largest_small))
  budget = any_size(edit rng, 4 * largest_small, 8 * sizes.sum())
  var watched = Watched("the bodies of seed {seed}", (3 * (sizes.sum() + budget)).ceil_div(2))
  (small, body) = (watched.heap.label("small"), watched.heap.label("body"))
  largest = any_size(edit rng, max(2 * largest_small, budget / 2000), budget)
  if rng.chance(0.8) {
    watched.teach(small, any_size(edit rng, largest_small, 32 * largest_small))
  }

  if rng.chance(0.3) { watched.teach(body, any_size(edit rng, largest, budget)) }
  smalls = sizes.map(size => watched.holding(small, size))

  piece = if rng.chance(0.5) { largest } else { any_size(edit rng, largest / 50 + 1, largest) }
  at_once = if rng.chance(0.5) { 1 } else { any_size(edit rng, 1, budget / largest) }
  (sizes_vary, finishes) = (rng.chance(0.5), rng.chance(0.2))
  var bodies = List<Tracked>()
  for _ in 0..rng.between(1, 4) * (budget / largest / at_once) {
    while (bodies.size + at_once) * largest > budget {
      watched.free(bodies.swap_remove(rng.below(bodies.size)))
    }

    size = if sizes_vary { rng.between(largest * 3 / 4, largest) } else { largest }
    var batch = List.filled_by(at_once, _ => watched.open(body))
    while batch[0].size < size {
      for edit each in batch { watched.add(edit each, min(piece, size - each.size)) }
    }

    if finishes {
      for each in batch { watched.heap.finish(each.buffer) }
    }

    bodies += batch
  }

  for each in smalls + bodies { watched.check_bytes(each) }
}

fn main() {
  for seed in 0..500 { keep_a_log(seed) }
  for seed in 0..500 { keep_a_log_beside_a_cache(seed, has_liar: false) }
  for seed in 0..1000 { keep_a_log_beside_a_cache(seed, has_liar: true) }
  for seed in 0..100 { keep_a_log_beside_entries_of_its_size(seed) }
  for seed in 0..500 { open_bodies_among_small_buffers(seed) }
}
